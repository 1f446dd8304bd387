// The tables.
import server/db
import server/idempotency_sql

pub type Migrations {}

// At startup the server runs any of these that it hasn't run before. To change a table, add a step
// at the end, and never edit one that has run. A column that ends in _key has a name's `names.key`.
pub Migrations is db.Schema {
  steps = [
    db.app_id("bf007956ec61c228"),
    idempotency_sql.create_table,
    db.step(
      "create_plot",
      """
        create table plot (
          id bigserial primary key,
          section text not null,
          section_key text collate "C" not null,
          row bigint not null,
          number bigint not null,
          constraint one_plot_in_each_place unique (section_key, row, number))
        """,
    ),
  ]
}
