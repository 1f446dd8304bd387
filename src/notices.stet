// The sheet of a section's current owners, from which the clerk addresses the annual notice.
import csv
import error
import sql { Row }
import server/db
import server/http
import server/sheets
import server/verbs { Verbs }
import ./access { Clerk }
import ./names { Name }
import ./titles

pub fn add_routes(edit router: http.Router<Text>) {
  router.read("GET /holders.csv", export_holders)
}

data WantedSection is http.Query { section: Name }
data HeldPlot is Row { section: Text, row: Int, number: Int, holder: Text, address: Text? }

// A plot whose chain is broken has no owners to join, and the town sends itself no notice.
fn export_holders(clerk: Clerk, wanted: WantedSection) -> http.Response {
  (plots, owners) = (access.plots(clerk), access.owners(clerk))
  section_key = names.key(wanted.section)

  // A misspelled section mustn't look like one with no holders.
  if db.one<Int>("select id from {plots} where section_key = {section_key} limit 1") is none {
    fail error.not_found("no plot is in that section")
  }

  var sheet = csv.Writer.for_people(',', [:words, :general, :general, :words, :words])
  sheet.write_row(["section", "row", "number", "holder", "address"])
  db.each_batch(
    """
      select plot.section, plot.row, plot.number, owner.name as holder, owner.address
      from {plots} join {owners} on owner.plot_id = plot.id
      where plot.section_key = {section_key} and owner.name_key <> {names.key(titles.town)}
      order by plot.row, plot.number, owner.name_key
      """,
    (batch: List<HeldPlot>) => {
      for plot in batch {
        sheet.write_row([
          plot.section,
          "{plot.row}",
          "{plot.number}",
          plot.holder,
          plot.address else "",
        ])
      }
    },
  )

  sheets.download("holders.csv", sheet)
}
