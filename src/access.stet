// Who is calling, and which rows they may reach. A statement can only name a table through one of
// these functions.
import json
import keys
import sql
import server/auth
import server/http { Staff }
import server/row_ids
import server/tables
import ./titles { Owner }

// The clerk is the only caller who signs in. Everyone else is the public.
pub type Clerk = Staff<Text>

pub const clerk_role = 1

pub fn sign_in(request: http.SignInRequest, clerk_token: keys.Key) -> auth.SignIn<Text> {
  proof = auth.verify_key("CLERK_TOKEN", request.bearer(), clerk_token) catch e {
    return auth.key_unavailable(e)
  }

  auth.by_proof(proof, clerk_role)
}

pub type Plots {}

Plots is tables.Unowned {
  name = "plot"
  Public = PublicPlot
}

// All that the public may see, filter on or sort by.
pub data PublicPlot is sql.Row {
  id: Int,
  section: Text,
  section_key: Text,
  row: Int,
  number: Int,
  holder: Text?,
  holder_key: Text?,
  owners: json.AsText<List<Owner>>?,
}

pub Plots is row_ids.Table {
  Key = Int
  fn column() -> row_ids.Column { Plots.whole().ids_in("id") }
}

pub fn plots(clerk: Clerk) -> sql.Writable<Plots, sql.Everyone> { Plots.whole().for_staff(clerk) }

pub fn public_plots() -> sql.Rows<PublicPlot> { Plots.readable() }

pub type Deeds {}
Deeds is tables.Unowned { name = "deed" }

// Deeds have the prices and the addresses. They're only written by `records.change_book`.
pub fn deeds(clerk: Clerk) -> sql.Rows<Deeds> { Deeds.whole().for_staff(clerk).read_only() }

pub type Owners {}

Owners is tables.Unowned {
  name = "owner"
  Public = PublicOwner
}

// All of an owner that the public may filter on.
pub data PublicOwner is sql.Row { plot_id: Int, name: Text, name_key: Text }

pub fn public_owners() -> sql.Rows<PublicOwner> { Owners.readable() }

// A row for each current owner of a plot, with their address.
pub fn owners(clerk: Clerk) -> sql.Writable<Owners, sql.Everyone> {
  Owners.whole().for_staff(clerk)
}

pub type StalePlots {}

StalePlots is tables.Unowned {
  name = "stale_plot"
  Public = StalePlot
}

pub data StalePlot is sql.Row { plot_id: Int }

// The plots whose owners have to be worked out again at startup, when there's no clerk.
pub fn stale_plots() -> sql.Rows<StalePlot> { StalePlots.readable() }
