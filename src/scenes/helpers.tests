// What the scenes share: who calls, what they send, and how a reply is read.
import csv
import json
import sql
import server/db
import server/scenarios { Reply, TestClient, anonymous, as_user }
import server/test_db
import ../main { clerk_token }

// ## Callers

pub fn clerk() -> TestClient {
  as_user("clerk").with_header("authorization", "Bearer {clerk_token}")
}

pub fn impostor() -> TestClient {
  as_user("impostor").with_header("authorization", "Bearer a guess")
}

// Sends a statement straight to the scene's database, as another program could.
pub fn run_sql(statement: sql.Statement) {
  with db.Pool = db.new_pool(), db.Db = test_db.of_scene() {
    db.transaction(tx => tx.execute(statement))
  }
}

// ## What the clerk sends

pub fn post_plot(client: TestClient, section: Str, row: Int, number: Int) -> Reply {
  body = json.object().put("section", section).put("row", row).put("number", number).finish()
  client.post("/plots", body)
}

pub fn add_plot(section: Str = "A", row: Int = 1, number: Int = 1) -> Int {
  post_plot(clerk(), section, row, number).int_at("id")
}

pub const today: Str = "2027-03-01"

// The JSON of a deed from one person to another. Its date and its price have no defaults, since
// they decide whether it's a duplicate, and whether its address replaces a changed one.
pub fn deed(
  grantor: Str,
  grantee: Str,
  date: Str,
  price: Int,
  share: Str? = none,
  address: Str? = none,
) -> Text {
  var body = json.object().put("grantor", grantor).put("grantee", grantee)
  if share is some(given) { body = body.put("share", given) }
  if address is some(given) { body = body.put("address", given) }
  body.put("date", date).put("price", price).finish()
}

// The JSON of any other deed. `parties` is all of its members but the date and the price.
pub fn deed_of(parties: Str, date: Str, price: Int) -> Text {
  "\{\"date\":\"{date}\",\"price\":{price},{parties}}"
}

pub fn heirs_json(count: Int) -> Text {
  "[{List.filled_by(count, n => json.object().put("name", "Heir {n}").finish()).join(",")}]"
}

// Enters an old deed.
pub fn enter(plot: Int, body: Str) -> Reply { clerk().post("/plots/{plot}/deeds", body) }

pub fn transfer(plot: Int, body: Str) -> Reply { clerk().post("/plots/{plot}/transfers", body) }

// Sends a deed by both routes, to see that each refuses it.
pub fn enter_and_transfer(plot: Int, body: Str) -> List<Reply> {
  [enter(plot, body), transfer(plot, body)]
}

pub fn void(plot: Int, deed: Int) -> Reply { clerk().post("/plots/{plot}/deeds/{deed}/void", "") }

pub fn address_json(name: Str, address: Str) -> Text {
  json.object().put("name", name).put("address", address).finish()
}

pub fn change_address(plot: Int, name: Str, address: Str) -> Reply {
  clerk().post("/plots/{plot}/address", address_json(name, address))
}

// ## What the service shows

pub fn chain(plot: Int) -> Text { clerk().get("/plots/{plot}/chain").body }

pub fn whole(holder: Str, deed: Int) -> Text {
  json.object().put("status", "whole").put("holder", holder).put("deed", deed).finish()
}

pub fn owners_of(plot: Int) -> Text { clerk().get("/plots/{plot}/chain").json_at("owners") }

pub data ShownOwner is json.Json { name: Text, share: Text }

pub fn owners_json(owners: [(Str, Str)]) -> Text {
  json.encode(owners.map(((name, share)) => ShownOwner { name, share }))
}

pub fn deed_count(plot: Int) -> Int { clerk().get("/plots/{plot}/deeds").int_at("items.size") }

pub fn search(parameters: [(Str, Str)]) -> Reply {
  query = parameters.map(((name, value)) => "{name}={value.percent_encode()}").join("&")
  anonymous().get("/plots?{query}")
}

pub fn ids_in(page: Reply) -> List<Int> {
  List.filled_by(page.int_at("items.size"), at => page.int_at("items.{at}.id"))
}

pub fn found(parameters: [(Str, Str)]) -> List<Int> { ids_in(search(parameters)) }

data NoticeLine is csv.Csv { section: Text, row: Int, number: Int, holder: Text, address: Text }

fn read_notice(section: Str) -> List<NoticeLine> {
  sheet = clerk().get("/holders.csv?section={section.percent_encode()}")
  expect sheet.status() == 200 and sheet.header("content-type") == "text/csv; charset=utf-8"
  csv.decode<NoticeLine>(sheet.body, ',')
}

pub fn notice_lines(section: Str) -> List<Text> {
  read_notice(section)
    .map(line => "{line.section}|{line.row}|{line.number}|{line.holder}|{line.address}")
}

// The address on the one line that the notice has for this owner of this plot.
pub fn address_on_notice(plot: Int, name: Str) -> Text {
  place = search([("filter", "id = {plot}")])
  (row, number) = (place.int_at("items.0.row"), place.int_at("items.0.number"))
  lines = read_notice(place.text_at("items.0.section"))
    .filter(line => line.row == row and line.number == number and line.holder == name)
  expect lines.size == 1
  lines[0].address
}

// ## Refusals

pub fn expect_conflict(reply: Reply, code: Str) {
  expect reply.status() == 409 and reply.text_at("code") == code
}

pub fn expect_bad_field(reply: Reply, field: Str) {
  expect reply.status() == 400 and reply.text_at("field") == field
}

pub fn expect_invalid(reply: Reply, field: Str, reason: Str) {
  expect reply.status() == 400
  expect reply.body == json.object().put("error", "{field}: {reason}").put("field", field).finish()
}

pub fn expect_outsiders_cant_change_address(plot: Int, name: Str) {
  for client in [anonymous(), impostor()] {
    expect client.post("/plots/{plot}/address", address_json(name, "9 Yew St")).status() == 401
  }
}
