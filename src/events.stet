// The route that a dashboard follows a dock's events by.
import error
import json { Json }
import sql { Row }
import server/db { Tx }
import server/http { SignedIn }
import server/verbs { Verbs }
import ./access
import ./debounce { Kind }

pub fn add_routes(edit router: http.Router<Text>) {
  router.with(access.for_viewers, group => group.query("GET /docks/:id/events", list_events))
}

type EventNumber = Int where it >= 0
type PageSize = Int where 1 <= it <= 1000

// A dock's events are numbered under its lock, so none turns up behind one that a client has seen.
data Wanted is http.Query { after: EventNumber = 0, limit: PageSize = 1000 }

data EventView is Json, Row { number: Int, kind: Kind, at: Moment }
data EventList is Json { items: List<EventView>, has_more: Bool }

fn list_events(viewer: SignedIn<Text>, edit tx: Tx, id: Int, wanted: Wanted) -> EventList {
  event_count = error.found(
    tx.one<Int>("select event_count from {access.visible_docks(viewer)} where id = {id}")
  )
  items = tx.all<EventView>("""
    select number, kind, at from {access.visible_events(viewer)}
    where dock_id = {id} and number > {wanted.after} order by number limit {wanted.limit}
    """)

  EventList { items, has_more: items.last() is some(last) and last.number < event_count }
}
