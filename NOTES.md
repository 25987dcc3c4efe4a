# Notes
README.md explains the words that are used here.

## Rules that must always hold
1. A dock attaches or detaches exactly when the voltage has stayed past the opposite threshold for the whole hold time. A bounce, or a voltage between the thresholds, is never an event.
2. Nothing is guessed across a gap: the dock becomes unknown, the hold starts again, and the gap isn't counted as dock time. Only late samples can fill it.
3. A dock's state, events and dock time are exactly what the samples that it has taken would have given in time order. Its events are in time order, numbered from 1 with none missing, and it never attaches twice or detaches twice in a row, unless it was unknown in between.
4. A resent batch changes nothing, even if the station's offset has changed since.
5. Where a station splits valid samples into batches never changes the events, the dock time or the sum of its receipts, except that a late batch which begins inside an allowed pause has its samples there ignored.
6. A sample that the dock has taken is never reported lost, and an ignored one that falls in a recorded gap always is.
7. A dock's state, events and revision are saved together or not at all, and a sheet has all of a batch or none of it.
8. Dock time that has been counted never changes: late samples only turn unknown time into docked or empty time.
9. A dashboard that follows `revision` and `kept` ends up with exactly the dock's events, however its requests and the uploads interleave.
10. An offset affects only its own station's docks, and setting it changes no sheet. Once it changes, the events that a dock had then never change, nor does its dock time up to its newest sample then.
11. In a new dock, the samples that are taken keep the order of their stamps.
12. A station's key can only upload, and only for that station's own docks.
13. Each station, and the dashboard, has at most one key. Any operator can replace or revoke it, whoever issued it.
14. A removed operator can do nothing more, and at least one operator always remains.

## Other rules
**Events**
- A dock that comes out of unknown gets an attach or a detach once the voltage has held, even if it was in the same state before the gap. So that attach means "seen docked". A gap adds no event if the dock is unknown already.
- A quiet station gets no event, since it may still send samples that it has kept. Its dock keeps its last state and earns no dock time. It `is_silent` if it has no samples, or its newest is older than `max_gap_ms` plus 5 minutes.
- A new rule applies from the next new sample, which also decides whether the pause before that is a gap. Sending the rule that a dock already has changes nothing.
- A revision *spares* the leading events that its batch, taken as a whole, leaves the same. `kept` is the least of `after` and the numbers spared since the caller's revision, or just `after` if none is given. A revision that's negative or above the dock's gets 400.
- Events and dock time belong to the dock, and not to a scanner. Months are in UTC.

**Late and lost samples**
- A batch is read as if its samples had come one at a time, in the order given. One that isn't new is late if it's at most 7 days older than the newest so far, isn't in the closed past, and lies strictly inside a gap, before the first sample, or between the last sample that its batch added and the dock's next in time. Any other is ignored. An ignored sample doesn't count as added, and a new one has no next.
- An ignored sample is also lost if, at its turn, it's before the first sample or strictly inside a gap. Every gap counts as it was judged at the time, even one that gave no event. The sample is reported again each time that it's sent.
- A late sample counts as if it had come just before the dock's next in time, under the rule that judged that one. So a rule that was set during a gap applies to all the samples that fill it, and what's left of a gap is judged by the rule that judged the gap.

**Stamps**
- A stamp needs a time zone, and counts to the microsecond. One that the dock has been sent keeps its offset, and an earlier one takes that of the next that it has been sent. Ignored samples count as sent, and refused batches don't.
- A change of offset waits for the station's uploads that are under way, and its later ones wait for the change, on every copy. Setting the offset that a station already has closes nothing, and gaps after the closed past can be filled as usual.

**What's kept**
- A name has 1 to 100 characters. A station's is unique, and a dock's is unique in its station. Neither can be renamed or deleted.
- Events are kept for good, unless late samples correct them. The only samples that are kept are the first after each gap, or the dock's first, and those of the hold that it begins. There's no quota.
- If another program leaves a dock's state at odds with its latest event, its uploads fail until the rows are put right.

**Operators**
- Only ADMIN_NAME and ADMIN_PASSWORD add an operator, once for each name, so they don't bring back one who was removed.
- Any operator can remove any other, who then gets 403 at login, and 401 on every copy for their sessions and any dashboard key that they issued. A removal gets 403 for a wrong password whatever the name, and otherwise 404 for an unknown or removed name and 409 for the caller's own.
- A write that's under way when its operator is removed is either saved before the removal is answered, or refused. It then gets 401, or 403 if its password was still to be checked, or 503 if it had waited for over 3 seconds.
