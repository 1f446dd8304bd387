// The public's search of plots. It only reaches `access.public_plots` and `public_owners`, which
// have no price and no address, so there's none to show, filter on or sort by.
import error
import filters { Filter, Operand }
import json { Json }
import sql { Row }
import server/db { Page }
import server/db_query { column }
import server/http { Anyone }
import server/owned
import server/slots
import server/tables
import server/verbs { Verbs }
import ./access
import ./names
import ./titles { Owner }

// Anyone can send a slow search, so searches mustn't hold all of the database's connections.
const max_searches_at_once = 4

// Nor may one visitor's address take every turn, and shut the others out.
const max_searches_per_address = 2

pub fn add_routes(edit router: http.Router<Text>) {
  router.with(http.Options { time_limit: 5s }, group => { group.read("GET /plots", search_plots) })
}

// A plot has to match all that's given. `holder` is any part of an owner's name.
data Search is http.Query {
  section: Text? = none,
  row: Int? = none,
  holder: Text? = none,
  filter: Text? = none,
  sort: Text = "",
}

data FoundPlot is Row {
  id: Int,
  section: Text,
  row: Int,
  number: Int,
  holder: Text?,
  owners: json.AsText<List<Owner>>?,
}

// `holder` is null while the plot's chain is broken. `owners` is left out unless there are several.
data ShownPlot {
  id: Int,
  section: Text,
  row: Int,
  number: Int,
  holder: Text??,
  owners: List<Owner>?,
}

ShownPlot is Json

fn FoundPlot.shown(self) -> ShownPlot {
  FoundPlot { id, section, row, number, holder, owners } = self
  ShownPlot { id, section, row, number, holder: some(holder), owners: owners?.value }
}

fn search_plots(_: Anyone, search: Search, wanted: owned.Wanted<100>) -> Page<ShownPlot> {
  // It gets no rows of any table but those of `public_plots` and `public_owners`.
  claim never uses tables.Unowned.readable except [access.public_plots, access.public_owners]
  claim never uses tables.Unowned.whole

  // Plots that the visitor's order leaves tied are in order of place.
  sort = filters.parse_sort(search.sort) + filters.parse_sort("section,row,number")
  query = build_query(search.to_filter(), sort)
  page = slots.run_when_free(
    "search",
    () => max_searches_at_once,
    2s,
    max_per_tenant: max_searches_per_address,
    () => read_page(query, wanted.page()),
  ) else fail error.new(429, "too many searches are running", code: "busy")
  Page { items: page.items.map(plot => plot.shown()), next: page.next }
}

// Postgres prices a look at the owners as if every plot were shared. With its JIT on, it would then
// spend far longer compiling a search than running it.
fn read_page(query: db_query.Query, request: db.PageRequest) -> Page<FoundPlot> {
  db.snapshot(tx => {
    _ = tx.one<Text>("select set_config('jit', 'off', true)")
    query.page_in<FoundPlot>(edit tx, request)
  })
}

fn Search.to_filter(self) -> Filter {
  var parts = List<Filter>()
  if @section is some(section) {
    parts.push(filters.compare("section", :equal, :text(section)))
  }

  if @row is some(row) { parts.push(filters.compare("row", :equal, :int(row))) }
  if @holder is some(holder) {
    parts.push(filters.compare("holder", :contains, :text(holder)))
  }

  if @filter is some(filter) { parts.push(filters.parse(filter)) }
  :all_of(parts)
}

// The names and the limits that a visitor has are checked on the search as they wrote it. The one
// that's run reaches the owners too, which makes it larger.
fn build_query(filter: Filter, sort: [filters.Sort]) -> db_query.Query {
  limits = db_query.Limits { max_terms: 50 }
  _ = db_query.build("plots", filter, sort, _ => plot_table(), limits)

  room = db_query.Limits { max_depth: 2 * limits.max_depth }
  db_query.build("plots", for_any_owner(filter), sort, table_with_owners, room)
}

const each_owner = filters.Name { text: "each_owner" }

// Has each test of `holder` against given text ask whether any one owner passes it. `!=` is `not`
// around an `=`, so it then says that no owner has the name.
fn for_any_owner(filter: Filter) -> Filter {
  is_of_owners = match filter {
    :all_of(parts) => return :all_of(parts.map(for_any_owner))
    :any_of(parts) => return :any_of(parts.map(for_any_owner))
    :none_of(parts) => return :none_of(parts.map(for_any_owner))
    :compare(left, :equal | :contains | :starts_with, right) =>
      (is_holder(left) and right is :value(_)) or (left is :value(_) and is_holder(right))
    :one_of(operand, _) => is_holder(operand)
    :compare(_, _, _) | :is_null(_) | :exists(_, _) => false
  }

  if not is_of_owners { return filter }

  // The plot's own row answers for its first owner, so only a shared plot's owners are looked up.
  // Asking every plot's owners is slower, and a few such tests together take Postgres seconds.
  :any_of([filter, :all_of([filters.parse("owners != null"), :exists(each_owner, filter)])])
}

fn is_holder(operand: Operand) -> Bool { operand is :field(name) and name.text == "holder" }

fn plot_fields() -> List<db_query.FieldOf<access.PublicPlot>> {
  [
    column("id", :int),
    column<access.PublicPlot>("section", :text).compared_by(column("section_key", :text), key_of),
    column("row", :int),
    column("number", :int),
    column<access.PublicPlot>("holder", :text).compared_by(column("holder_key", :text), key_of),
  ]
}

fn plot_table() -> db_query.Table {
  db_query.table(access.public_plots(), fields: plot_fields(), rule: filters.everything())
}

fn table_with_owners(take name: Text) -> db_query.Table {
  from constants

  if name == "owners" {
    return db_query.table(
      access.public_owners(),
      fields: [
        column("plot_id", :int),
        column<access.PublicOwner>("name", :text, named: "holder")
          .compared_by(column("name_key", :text), key_of),
      ],
      rule: filters.everything(),
      key: ["plot_id", "holder"],
    )
  }

  db_query.table(
    access.public_plots(),
    fields: plot_fields() + [column("owners", :text)],
    rule: filters.everything(),
    relations: [db_query.relation(each_owner.text, "id", "owners", "plot_id")],
  )
}

fn key_of(value: filters.Value) -> filters.Value {
  if value is :text(name) { :text(names.key(name)) } else { value }
}
