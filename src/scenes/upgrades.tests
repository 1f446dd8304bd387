// What an older build stored still works.
import sql
import server/test_db
import ../main { with_upgrade }
import ./helpers {
  address_on_notice, chain, change_address, deed, deed_count, expect_conflict, found, notice_lines,
  owners_json, owners_of, search, today, transfer, void, whole,
}

with main

// ## Before there were shares

// Plot 1 was resold, 2 was never sold, 3 is broken, and 4 went back to the town.
const rows_before_shares: Sql = """
  insert into plot (section, section_key, row, number, holder, holder_key) values
    ('A', 'a', 1, 1, 'Bo  Ray', 'bo ray'), ('A', 'a', 1, 2, 'Town', 'town'),
    ('A', 'a', 1, 3, null, null), ('A', 'a', 1, 4, 'TOWN', 'town');
  insert into deed (plot_id, number, grantor, grantee, date, price, address, is_void) values
    (1, 1, 'Ann', 'Bo  Ray', '1950-01-01', 25, '9 Yew St', false),
    (1, 2, 'Town', 'Ann', '1900-01-01', 25, '1 Ash St', false),
    (1, 3, 'Bo Ray', 'Cy', '1960-01-01', 25, '5 Elm St', true),
    (3, 1, 'Di', 'Ed', '1900-01-01', 25, '7 Fir St', false),
    (4, 1, 'Town', 'TOWN', '1900-01-01', 25, null, false);
  update plot set holder_deed = 1 where id in (1, 4)
  """

test "plots that were stored before there were shares answer as they did" {
  with_upgrade(:before_shares, rows_before_shares, () => {
    expect chain(1) == whole("Bo  Ray", 1) and notice_lines("A") == ["A|1|1|Bo  Ray|9 Yew St"]
    expect search([("holder", "ray")]).body
      == `{"items":[{"id":1,"section":"A","row":1,"number":1,"holder":"Bo  Ray"}]}`
    expect found([("filter", `holder = "town"`)]) == [2, 4]
    expect found([("filter", "holder = null")]) == [3]

    expect transfer(1, deed("bo ray", "Flo", today, price: 25)).status() == 201
      and transfer(2, deed("Town", "Gus", today, price: 25)).status() == 201
    expect void(3, 1).status() == 200
      and transfer(3, deed("Town", "Hal", today, price: 25)).status() == 201
    expect notice_lines("A") == ["A|1|1|Flo|", "A|1|2|Gus|", "A|1|3|Hal|"]
  })
}

test "an address can be changed on a plot that was stored before there were shares" {
  with_upgrade(:before_shares, rows_before_shares, () => {
    expect change_address(1, "BO RAY", "8 Pine Rd").text_at("name") == "Bo  Ray"
    expect notice_lines("A") == ["A|1|1|Bo  Ray|8 Pine Rd"] and chain(1) == whole("Bo  Ray", 1)
    expect_conflict(change_address(2, "Bo Ray", "8 Pine Rd"), "not_holder")
    expect_conflict(change_address(3, "Ed", "8 Pine Rd"), "broken_chain")

    _ = void(1, 1)
    expect notice_lines("A") == ["A|1|1|Ann|1 Ash St"]
  })
}

// ## Before a change of address kept its day

const rows_with_a_change: Sql = """
  insert into plot (section, section_key, row, number, holder, holder_key)
    values ('A', 'a', 1, 1, 'Ann Lee', 'ann lee');
  insert into deed (plot_id, number, grantor, grantee, date, price, address)
    values (1, 1, 'Town', 'Ann Lee', '1900-01-01', 25, '1 Oak St');
  update plot set holder_deed = 1;
  insert into owner values (1, 'ann lee', 'Ann Lee', '2 New St');
  insert into address_change values (1, 'ann lee', '2 New St', 1)
  """

test "a change that was stored without its day only covers the deeds that it found" {
  with_upgrade(:before_changes_had_a_day, rows_with_a_change, () => {
    expect address_on_notice(1, "Ann Lee") == "2 New St"
    sale = deed("Town", "Ann Lee", "1950-01-01", price: 25, address: "1 Oak St")
    expect void(1, 1).status() == 200 and transfer(1, sale).status() == 201
    expect address_on_notice(1, "Ann Lee") == "1 Oak St"

    _ = change_address(1, "Ann Lee", "3 New St")
    expect void(1, 2).status() == 200 and transfer(1, sale).status() == 201
    expect address_on_notice(1, "Ann Lee") == "3 New St"
  })
}

// Ann's deed to herself and Bo blanked her line, and the same deed was then entered a second time.
const rows_with_a_blank_line: Sql = """
  insert into plot (section, section_key, row, number, holder, holder_key, owners) values
    ('A', 'a', 1, 1, 'Ann Lee; Bo Ray', 'ann lee',
      json_build_array(json_build_object('name', 'Ann Lee', 'share', '1/4'),
        json_build_object('name', 'Bo Ray', 'share', '3/4')));
  insert into deed (plot_id, number, grantor, grantee, date, price, address)
    values (1, 1, 'Town', 'Ann Lee', '1900-01-01', 25, '1 Oak St');
  insert into deed (plot_id, number, grantor, grantees, date, price)
    select 1, number, 'Ann Lee',
      json_build_array(json_build_object('name', 'Ann Lee'), json_build_object('name', 'Bo Ray')),
      '1950-01-01', 25
    from generate_series(2, 3) number;
  update plot set holder_deed = 3;
  insert into owner values (1, 'ann lee', 'Ann Lee', null), (1, 'bo ray', 'Bo Ray', null)
  """

test "an upgrade fills in a blanked line, and leaves a stored duplicate in the chain" {
  with_upgrade(:before_changes_had_a_day, rows_with_a_blank_line, () => {
    expect notice_lines("A") == ["A|1|1|Ann Lee|1 Oak St", "A|1|1|Bo Ray|"]
    expect owners_of(1) == owners_json([("Ann Lee", "1/4"), ("Bo Ray", "3/4")])
    expect test_db.rows("select * from stale_plot").is_empty()

    expect transfer(1, deed("Bo Ray", "Cy Fox", today, price: 25)).status() == 201
      and void(1, 4).status() == 200
    expect void(1, 3).json_at("chain.owners")
      == owners_json([("Ann Lee", "1/2"), ("Bo Ray", "1/2")])
    expect address_on_notice(1, "Ann Lee") == "1 Oak St"
  })
}

const rows_with_blanks: Sql = """
  insert into plot (section, section_key, row, number, holder, holder_key)
    values ('A', 'a', 1, 1, 'Ann Lee', 'ann lee');
  insert into deed (plot_id, number, grantor, grantees, date, price)
    values (1, 1, 'Town', json_build_array(json_build_object('name', 'Ann Lee'),
      json_build_object('name', 'Bo Ray', 'address', ' ')), '1900-01-01', 25);
  insert into deed (plot_id, number, grantor, grantee, date, price, address)
    values (1, 2, 'Bo Ray', 'Ann Lee', '1910-01-01', 25, '  ');
  update plot set holder_deed = 2;
  insert into owner values (1, 'ann lee', 'Ann Lee', '   ');
  insert into address_change values (1, 'ann lee', '   ', 2)
  """

test "a plot that was stored with blank addresses still works" {
  with_upgrade(:before_changes_had_a_day, rows_with_blanks, () => {
    expect deed_count(1) == 2 and void(1, 2).status() == 200
    expect notice_lines("A") == ["A|1|1|Ann Lee|   ", "A|1|1|Bo Ray| "]
    expect change_address(1, "Ann Lee", "2 New St").status() == 200
    expect transfer(1, deed("Bo Ray", "Ann Lee", today, price: 25)).status() == 201
    expect address_on_notice(1, "Ann Lee") == "2 New St"
  })
}
