// The route that a dashboard follows a dock's events by.
import error
import json { Json }
import sql { Row }
import server/db { Tx }
import server/http { SignedIn }
import server/row
import server/verbs { Verbs }
import ./access
import ./debounce { Kind }

pub fn add_routes(edit router: http.Router<Text>) {
  router.with(access.for_viewers, group => group.query("GET /docks/:id/events", list_events))
}

type EventNumber = Int where it >= 0
type PageSize = Int where 1 <= it <= 1000
type Revision = Int where it >= 0

// A dock's events are numbered under its lock, so any change behind one that a client has seen is a
// new revision.
data Wanted is http.Query {
  after: EventNumber = 0,
  revision: Revision? = none,
  limit: PageSize = 1000,
}

data Counts is Row { event_count: Int, revision: Int }

data EventView is Json, Row { number: Int, kind: Kind, at: Moment }
data EventList is Json { items: List<EventView>, has_more: Bool, revision: Int, kept: Int }

// The reply is right only because its statements all see the database at one moment.
fn list_events(viewer: SignedIn<Text>, edit tx: Tx, id: Int, wanted: Wanted) -> EventList {
  Counts { event_count, revision } = error.found(
    tx.one<Counts>(
      "select event_count, revision from {access.visible_docks(viewer)} where id = {id}"
    )
  )
  seen = wanted.revision else revision
  error.check(seen <= revision, "The dock hasn't reached that revision.", code: "bad_revision")

  kept = if seen == revision {
    wanted.after
  } else {
    row.required(tx.one<Int>("""
      select least({wanted.after}, min(spared)) from {access.visible_revisions(viewer)}
      where dock_id = {id} and number > {seen}
      """))
  }

  items = tx.all<EventView>("""
    select number, kind, at from {access.visible_events(viewer)}
    where dock_id = {id} and number > {kept} order by number limit {wanted.limit}
    """)

  has_more = items.last() is some(last) and last.number < event_count
  EventList { items, has_more, revision, kept }
}
