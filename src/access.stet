// Who is calling, and which rows they may reach. A statement takes each table from one of these
// functions.

import sql
import server/auth
import server/http { SignedIn, Staff }
import server/members_sql
import server/tables

// ## Callers

// Operators log in with a password, because only a session can issue an API key.
pub const accounts: members_sql.Accounts = members_sql.Accounts {}
pub const operator_role = 1

pub fn sign_in(request: http.SignInRequest) -> auth.SignIn<Text> {
  members_sql.identify_caller(request, accounts)
}

// ## Tables
// One warehouse owns all of the rows.

pub type Stations {}
Stations is tables.Shared { name = "station" }

pub type Docks {}

Docks is tables.Shared {
  name = "dock"
  fixed = ["station_id"]
}

pub fn stations_for(_: Staff<Text>) -> sql.Writable<Stations, sql.Everyone> { Stations.rows() }
pub fn docks_for(_: Staff<Text>) -> sql.Writable<Docks, sql.Everyone> { Docks.rows() }

pub fn visible_stations(_: SignedIn<Text>) -> sql.Rows<Stations> { Stations.rows().read_only() }
pub fn visible_docks(_: SignedIn<Text>) -> sql.Rows<Docks> { Docks.rows().read_only() }
