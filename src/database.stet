// The tables.
import server/db
import server/db_group
import server/db_rules
import server/idempotency_sql

pub type Migrations {}

// At startup the server runs any of these that it hasn't run before. To change a table, add a step
// at the end, and never edit one that has run. A column that ends in _key has a name's `names.key`.
pub Migrations is db.Schema {
  steps = [
    db.app_id("bf007956ec61c228"),
    idempotency_sql.create_table,
    db.step(
      "create_plot",
      """
        create table plot (
          id bigserial primary key,
          section text not null,
          section_key text collate "C" not null,
          row bigint not null,
          number bigint not null,
          constraint one_plot_in_each_place unique (section_key, row, number))
        """,
    ),
    db_group.create_table,
    db.step(
      "create_deed",
      """
        create table deed (
          plot_id bigint not null references plot,
          number bigint not null,
          grantor text not null,
          grantee text not null,
          date date not null,
          price numeric(14, 2) not null check (price >= 0),
          address text,
          primary key (plot_id, number));
        alter table plot
          add holder text,
          add holder_key text collate "C",
          add holder_deed bigint,
          add foreign key (id, holder_deed) references deed deferrable initially deferred
        """,
    ),
    db.step("void_deeds", "alter table deed add is_void boolean not null default false"),
    db_rules.on_delete("deed_is_never_deleted", "deed", "false"),
    db_rules.on_update(
      "deed_is_only_voided",
      "deed",
      """
        new.is_void and new.plot_id = old.plot_id and new.number = old.number
          and new.grantor = old.grantor and new.grantee = old.grantee and new.date = old.date
          and new.price = old.price and new.address is not distinct from old.address
        """,
    ),
    // An older build would change a plot's deeds without its owners, so it mustn't start again.
    db.step(
      "create_owner",
      """
        create table owner (
          plot_id bigint not null references plot,
          name_key text collate "C" not null,
          name text not null,
          address text,
          primary key (plot_id, name_key));
        insert into owner (plot_id, name_key, name, address)
          select plot.id, plot.holder_key, plot.holder, deed.address
          from plot left join deed on deed.plot_id = plot.id and deed.number = plot.holder_deed
          where plot.holder is not null;
        analyze owner
        """,
    ).block_rollback(),
    db.step(
      "deed_in_shares",
      """
        alter table deed
          alter grantor drop not null,
          alter grantee drop not null,
          add grantors jsonb,
          add share text,
          add grantees jsonb,
          add constraint deed_has_both_sides
            check (num_nonnulls(grantor, grantors) = 1 and num_nonnulls(grantee, grantees) = 1)
        """,
    ),
    db_rules.on_update(
      "deed_in_shares_is_only_voided",
      "deed",
      """
        new.is_void and new.plot_id = old.plot_id and new.number = old.number
          and new.grantor is not distinct from old.grantor
          and new.grantors is not distinct from old.grantors
          and new.share is not distinct from old.share
          and new.grantee is not distinct from old.grantee
          and new.grantees is not distinct from old.grantees
          and new.date = old.date and new.price = old.price
          and new.address is not distinct from old.address
        """,
    ),
    db_rules.drop("deed_is_only_voided"),
    db.step("show_owners", "alter table plot add owners jsonb"),
    // An older build would put a deed's address back over a changed one, so it mustn't start again.
    db.step(
      "create_address_change",
      """
        create table address_change (
          plot_id bigint not null references plot,
          name_key text collate "C" not null,
          address text not null,
          last_deed bigint not null,
          primary key (plot_id, name_key))
        """,
    ).block_rollback(),
    // An older build would let an old deed undo a change of address, so it mustn't start again.
    db.step("date_address_changes", "alter table address_change add ended_day date")
      .block_rollback(),
    // An older build blanked the address of an owner who conveyed all of their share to themselves.
    // SQL can't walk a chain, so this lists the plots where that's possible, for `refresh_stale`.
    // Those have an owner with no address, an address that could have been lost, and two deeds or
    // more, since that owner first had to get a share from an earlier deed. Deeds are numbered from
    // 1 with no gaps, so `number = 2` finds the plots that have at least two.
    db.step(
      "create_stale_plot",
      """
        create table stale_plot (plot_id bigint primary key references plot);
        insert into stale_plot
          select plot_id from owner where address is null
          intersect select plot_id from deed where number = 2
          intersect (
            select plot_id from deed where address is not null or grantees is not null
            union select plot_id from address_change)
        """,
    ).block_rollback(),
  ]
}
