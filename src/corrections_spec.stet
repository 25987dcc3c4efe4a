// What a revision spares, and why a dashboard can follow that. The route works out `kept` in SQL,
// which no proof can see, so it's tested against a model.
import ./debounce { Event }
import ./dock_time { Entry }
import ./dock_time_spec { sums_up }

// Exactly `count` leading events are the same before and after.
pub spec fn spares(before: [Event], after: [Event], count: Int) -> Bool {
  0 <= count <= min(before.size, after.size)
    and every i in 0..count { before[i] == after[i] }
    and (count == before.size or after.get(count) != before[count])
}

// These are the entries for the last of the events, which are all that the dock has.
pub spec fn are_last_entries(entries: [Entry], events: [Event]) -> Bool {
  entries.size <= events.size and every i in 0..entries.size {
    sums_up(entries[i], events[..events.size - entries.size + i + 1])
  }
}

// A batch adds its new samples' events, and then corrects the lot. Taken as a whole, it's a
// revision exactly if that spares fewer than the dock had before, and then it spares just as many.
pub proof fn batch_counts_as_a_whole(before: [Event], added: [Event], after: [Event], count: Int) {
  require spares(before + added, after, count)

  claim (count < before.size) == not before.is_prefix_of(after)
  claim if count < before.size { spares(before, after, count) }
}

// ## What must never go wrong

pub spec data Batch { before: List<Event>, after: List<Event>, spared: Int }

// The batches took a dock's events from `first` to `last`.
pub spec fn lead(first: [Event], batches: [Batch], last: [Event]) -> Bool {
  batch = batches.last() else return first == last
  batch.after == last
    and spares(batch.before, batch.after, batch.spared)
    and lead(first, batches[..batches.size - 1], batch.before)
}

// The least of `after` and the numbers spared by those of the batches that were revisions.
pub spec fn kept(after: Int, batches: [Batch]) -> Int {
  batch = batches.last() else return after
  earlier = kept(after, batches[..batches.size - 1])
  if batch.spared < batch.before.size { min(earlier, batch.spared) } else { earlier }
}

// If a dashboard showed some of a dock's first events, the ones that it keeps still are its first,
// whatever batches have come since. So each page leaves it with more of them, and the last with
// all.
pub proof fn dashboard_stays_right(shown: [Event], then: [Event], batches: [Batch], now: [Event]) {
  require shown.is_prefix_of(then), lead(then, batches, now)

  spec count = kept(shown.size, batches)
  claim 0 <= count <= min(shown.size, now.size) and every i in 0..count { shown[i] == now[i] }

  // By induction, a batch at a time.
  if batches.last() is some(batch) {
    dashboard_stays_right(shown, then, batches[..batches.size - 1], batch.before)
  }
}
