// The public's search of plots. It only reaches `access.public_plots`, which has no price and no
// address, so there's none to show, filter on or sort by.
import error
import filters { Filter }
import json { Json }
import sql { Row }
import server/db { Page }
import server/db_query { column }
import server/http { Anyone }
import server/owned
import server/slots
import server/tables
import server/verbs { Verbs }
import ./access
import ./names

// Anyone can send a slow search, so searches mustn't hold all of the database's connections.
const max_searches_at_once = 4

// Nor may one visitor's address take every turn, and shut the others out.
const max_searches_per_address = 2

pub fn add_routes(edit router: http.Router<Text>) {
  router.with(http.Options { time_limit: 5s }, group => { group.read("GET /plots", search_plots) })
}

// A plot has to match all that's given. `holder` is any part of a name.
data Search is http.Query {
  section: Text? = none,
  row: Int? = none,
  holder: Text? = none,
  filter: Text? = none,
  sort: Text = "",
}

// `holder` is null while the plot's chain is broken.
data FoundPlot is Row { id: Int, section: Text, row: Int, number: Int, holder: Text? }
FoundPlot is Json { writes_null = true }

fn search_plots(_: Anyone, search: Search, wanted: owned.Wanted<100>) -> Page<FoundPlot> {
  // It gets no rows of either table but those of `public_plots`.
  claim never uses tables.Unowned.readable except [access.public_plots]
  claim never uses tables.Unowned.whole

  // Plots that the visitor's order leaves tied are in order of place.
  sort = filters.parse_sort(search.sort) + filters.parse_sort("section,row,number")
  limits = db_query.Limits { max_terms: 50 }
  query = db_query.build("plots", search.to_filter(), sort, _ => plot_table(), limits)
  slots.run_when_free(
    "search",
    () => max_searches_at_once,
    2s,
    max_per_tenant: max_searches_per_address,
    () => query.page<FoundPlot>(wanted.page()),
  ) else fail error.new(429, "too many searches are running", code: "busy")
}

fn Search.to_filter(self) -> Filter {
  var parts = List<Filter>()
  if @section is some(section) {
    parts.push(filters.compare("section", :equal, :text(section)))
  }

  if @row is some(row) { parts.push(filters.compare("row", :equal, :int(row))) }
  if @holder is some(holder) {
    parts.push(filters.compare("holder", :contains, :text(holder)))
  }

  if @filter is some(filter) { parts.push(filters.parse(filter)) }
  :all_of(parts)
}

fn plot_table() -> db_query.Table {
  db_query.table(
    access.public_plots(),
    fields: [
      column("id", :int),
      column<access.PublicPlot>("section", :text).compared_by(column("section_key", :text), key_of),
      column("row", :int),
      column("number", :int),
      column<access.PublicPlot>("holder", :text).compared_by(column("holder_key", :text), key_of),
    ],
    rule: filters.everything(),
  )
}

fn key_of(value: filters.Value) -> filters.Value {
  if value is :text(name) { :text(names.key(name)) } else { value }
}
