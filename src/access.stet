// Who is calling, and which rows they may reach. A statement takes each table from one of these
// functions.

import sql
import server/api_keys_sql
import server/auth
import server/db { Tx }
import server/http { SignedIn }
import server/members_sql
import server/tables
import server/verbs

// ## Callers

// Operators log in with a password, because only a session can issue an API key.
pub const accounts: members_sql.Accounts = members_sql.Accounts {}
pub const operator_role = 1
pub type Operator = verbs.HasRole<Text, operator_role>

// The routes that only read also take a dashboard's key, which has no role.
pub const for_viewers: http.Options = http.Options { caller_kinds: ["_", "key"] }

pub fn sign_in(request: http.SignInRequest) -> auth.SignIn<Text> {
  by_key = api_keys_sql.by_api_key(request.bearer(), members_sql.account_of)
  if by_key is not :unknown { return by_key }
  members_sql.identify_caller(request, accounts)
}

// A station that has signed in with its key.
pub check Uploader { pub readonly station_id: Int }

// Revoking the key waits for this transaction to end.
pub fn uploader(edit tx: Tx, caller: SignedIn<Text>) -> Uploader {
  device = api_keys_sql.lock_device(edit tx, caller)
  Uploader { station_id: device.to_int() else panic("a device key is issued for a station's id") }
}

// ## Tables
// One warehouse owns all of the rows.

pub type Stations {}
Stations is tables.Shared { name = "station" }

pub type Docks {}

// No statement may update these. All but the first change only in src/ledger, by the proved
// functions in src/dock_rows.
Docks is tables.Shared {
  name = "dock"
  fixed = [
    "station_id", "high_mv", "low_mv", "hold_ms", "max_gap_ms", "state", "last_sample_at",
    "high_since", "low_since", "resumed_at", "event_count", "revision",
  ]
}

pub type Events {}
Events is tables.Shared { name = "event" }

pub type Revisions {}
Revisions is tables.Shared { name = "revision" }

pub type Holes {}
Holes is tables.Shared { name = "hole" }

pub type Openings {}
Openings is tables.Shared { name = "opening" }

pub type LatestEras {}
LatestEras is tables.Shared { name = "latest_era" }

pub type PastEras {}
PastEras is tables.Shared { name = "past_era" }

pub type Removals {}
Removals is tables.Shared { name = "removal" }

pub fn stations_for(_: Operator) -> sql.Writable<Stations, sql.Everyone> { Stations.rows() }
pub fn docks_for(_: Operator) -> sql.Writable<Docks, sql.Everyone> { Docks.rows() }
pub fn operators_for(_: Operator) -> sql.Rows<members_sql.MemberName> { members_sql.member_names() }
pub fn removals_for(_: Operator) -> sql.Writable<Removals, sql.Everyone> { Removals.rows() }
pub fn eras_to_close(_: Operator) -> sql.Writable<LatestEras, sql.Everyone> { LatestEras.rows() }

pub fn events_for(_: Uploader) -> sql.Writable<Events, sql.Everyone> { Events.rows() }
pub fn revisions_for(_: Uploader) -> sql.Writable<Revisions, sql.Everyone> { Revisions.rows() }
pub fn holes_for(_: Uploader) -> sql.Writable<Holes, sql.Everyone> { Holes.rows() }
pub fn openings_for(_: Uploader) -> sql.Writable<Openings, sql.Everyone> { Openings.rows() }
pub fn latest_eras_for(_: Uploader) -> sql.Writable<LatestEras, sql.Everyone> { LatestEras.rows() }
pub fn past_eras_for(_: Uploader) -> sql.Writable<PastEras, sql.Everyone> { PastEras.rows() }

pub fn own_station(by: Uploader) -> sql.Rows<Stations> {
  Stations.rows().where("id = {by.station_id}").read_only()
}

pub fn own_docks(by: Uploader) -> sql.Rows<Docks> {
  Docks.rows().where("station_id = {by.station_id}").read_only()
}

pub fn visible_stations(_: SignedIn<Text>) -> sql.Rows<Stations> { Stations.rows().read_only() }
pub fn visible_docks(_: SignedIn<Text>) -> sql.Rows<Docks> { Docks.rows().read_only() }
pub fn visible_events(_: SignedIn<Text>) -> sql.Rows<Events> { Events.rows().read_only() }
pub fn visible_revisions(_: SignedIn<Text>) -> sql.Rows<Revisions> { Revisions.rows().read_only() }
