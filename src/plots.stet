// The clerk adds each plot before entering its deeds. Until then the town holds it.
import error
import json { Json }
import sql { Row }
import server/db { Tx }
import server/http { Created }
import server/row_ids { Id }
import server/verbs { Verbs }
import ./access { Clerk, Plots }
import ./names { NewName }
import ./titles

pub fn add_routes(edit router: http.Router<Text>) { router.change("POST /plots", add_plot) }

type Position = Int where it >= 0

data NewPlot is Json { section: NewName, row: Position, number: Position }
data AddedPlot is Json, Row { id: Id<Plots>, section: Text, row: Int, number: Int }

fn add_plot(clerk: Clerk, edit tx: Tx, new: NewPlot) -> Created<AddedPlot> {
  added = tx.execute_one<AddedPlot>("""
    insert into {access.plots(clerk)} (section, section_key, row, number, holder, holder_key)
    values ({new.section}, {names.key(new.section)}, {new.row}, {new.number},
      {titles.town}, {names.key(titles.town)})
    on conflict (section_key, row, number) do nothing returning *
    """)
    else fail error.conflict("that plot is already on record", code: "plot_exists")
  tx.execute("""
    insert into {access.owners(clerk)} (plot_id, name_key, name)
    values ({added.id}, {names.key(titles.town)}, {titles.town})
    """)
  Created(added)
}
