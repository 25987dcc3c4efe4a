# Notes

## Open questions about the spec
None.

## Rules that must always hold
1. A bounce is never an event: a dock attaches or detaches only after the voltage has stayed past the opposite threshold for the whole hold time. When it has, the event isn't missed.
2. A voltage between the thresholds never attaches or detaches a dock.
3. Nothing is guessed across a gap: the dock becomes unknown, the hold starts again, and the gap isn't counted as dock time. Only late samples can fill it.
4. A dock never attaches twice or detaches twice in a row, unless it was unknown in between.
5. A resent batch changes nothing, even if the station's offset has changed since.
6. A dock's state, events and revision are saved together or not at all.
7. A station's key can only upload, and only for that station's own docks.
8. Dock time that has been counted never changes: late samples only turn unknown time into docked or empty time. A sheet has all of a batch or none of it.
9. Each station, and the dashboard, has at most one key. Any operator can replace or revoke it, whoever issued it.
10. A sample that the dock has taken is never reported lost, and an ignored one that falls in a recorded gap always is.
11. Where a station splits valid samples into batches never changes the events, the dock time or the sum of its receipts, except that a late batch which begins inside an allowed pause has its samples there ignored.
12. A removed operator can do nothing more, and at least one operator always remains.
13. A dock's state, events and dock time are exactly what the samples that it has taken would have given in time order. Its events are in time order, numbered from 1 with none missing.
14. A dashboard that follows `revision` and `kept` ends up with exactly the dock's events, however its requests and the uploads interleave.
15. Setting an offset changes no sheet. Once an offset changes, the events that a dock had then never change, nor does its dock time up to its newest sample then.
16. An offset affects only its own station's docks.
17. A station whose offset has always been 0 is answered as if there were no offsets, and about as fast.
18. In a new dock, the samples that are taken keep the order of their stamps.

## Other rules
- A dock that comes out of unknown gets an attach or a detach once the voltage has held, even if it was in the same state before the gap. So that attach means "seen docked", and needn't mean that someone put a scanner in just then.
- A voltage exactly on a threshold isn't past it.
- A sample's *stamp* is the time that its station sends, and its time is that plus an offset. Every other rule goes by the time.
- A dock has been *sent* the stamps of its ignored samples too, but not those of refused batches. A stamp that's no later than one of them takes the offset of the next. Only a later one takes the station's current offset.
- A change of offset waits for the station's uploads that are under way, and its later ones wait for the change. So a batch is wholly before it or wholly after it.
- A stamp that had an offset before an upgrade keeps it. In a dock from before there were offsets, every stamp up to its newest sample then has offset 0.
- A batch is read as if its samples had come one at a time, in the order given. A sample that's older than the newest so far is taken as late if it's at most 7 days older, is after the dock's newest at the last change of offset, and lies strictly inside a gap, before the first sample, or between the last sample that its batch added and the dock's next in time. Any other that isn't new is ignored.
- The last sample that a batch added may be a new one, which has no next sample. An ignored sample doesn't take its place.
- An ignored sample is also `lost` if it's earlier than the dock's first sample, or strictly inside a gap, even one that gave no event, when its turn comes. It changes nothing, and is reported again each time that it's sent.
- A new sample is judged by the rule that the dock has when it arrives, and a late one by the rule that judged the dock's next sample in time. That also decides whether the pause before it is a gap, so what's left of a partly filled gap is judged by the rule that judged the gap.
- A dock's `revision` goes up by one with each batch that, taken as a whole, changes its events other than by adding at the end.
- A new rule applies from the next sample. It keeps the dock's state and past events, and starts any hold again. If it was set during a gap, it also applies to all the late samples that fill the gap. Sending the rule that a dock already has changes nothing.
- A quiet station gets no event, since it may still send samples that it has kept. Its dock keeps its last state and earns no dock time, and the gap is recorded when the next sample arrives.
- A dock `is_silent` if it has no samples, or its newest is older than its allowed interval plus 5 minutes, which leaves time for a batch to arrive.
- A gap adds no `unknown` event if the dock is unknown already.
- Events and dock time belong to the dock, and not to a scanner. Months are in UTC.
- Other programs may only read the database. If one leaves a dock's state at odds with its latest event, its uploads fail with 500 until the rows are put right. An upload never builds on them.
- A name has 1 to 100 characters. A station's is unique, and a dock's is unique in its station. Neither can be renamed or deleted, and events are kept for good, unless late samples correct them. The only samples that are kept are the first after each gap, or the dock's first, and those of the hold that it begins. There's no quota.
- Only ADMIN_NAME and ADMIN_PASSWORD add an operator, once for each name. If a password is lost, start the server with a new name.
- Any operator can remove any other, with their own password. That ends the other's login, their sessions and any dashboard key that they issued, but not the station keys that they issued. ADMIN_NAME doesn't bring them back.
- A removal checks the password before the name, so a wrong password gets 403 whatever the name is. A removed operator's name can't be used again.
- A write that's under way when its operator is removed is either saved before the removal is answered, or refused. It then gets 401, or 403 if its password was still to be checked, or 503 if it had waited for over 3 seconds.
