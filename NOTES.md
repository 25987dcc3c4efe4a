# Notes

## Open questions about the spec
REVIEWS.md has examples of what these answers can cost, for the owner to decide on.

- **Does a dock that comes out of unknown get an event?** Yes. Once the voltage has held for the hold time, it gets an attach or a detach with that time, even if it was in the same state before the gap. So an attach after an unknown means "seen docked", and needn't mean that someone put a scanner in just then.
- **What about a batch that was really lost, and is resent after a later one?** A sample that's no newer than the dock's newest is ignored, since events that have been shown are never rewritten. The hole stays a hole. So a station has to wait for each batch's 200 before it sends the next.
- **What if a station's clock is set back?** Its samples are ignored until their times pass the dock's newest, since they look resent.
- **Which rule judges a sample that was taken before the rule changed?** The one that the dock has when the sample arrives. That also decides whether the pause before it was a gap.
- **Is a dock unknown as soon as its station goes quiet?** No. The station may still send samples that it has kept, so a gap is only recorded when the sample after it arrives. Until then the dock shows its last state with `is_silent`, and earns no dock time.
- **Is a voltage exactly on a threshold past it?** No. It counts as between the thresholds.
- **Which scanner was it?** Samples don't say, so events and dock time belong to the dock.
- **Whose month is it?** Months are in UTC, since the spec names no time zone.
- **Can an operator be removed?** No, since the spec doesn't mention operators. Adding a new one leaves the old one's password and sessions working.
- **How much may a station store?** There's no limit.

## Rules that must always hold
1. A bounce is never an event: a dock attaches or detaches only after the voltage has stayed past the opposite threshold for the whole hold time. When it has, the event isn't missed.
2. A voltage between the thresholds never attaches or detaches a dock.
3. Nothing is guessed across a gap: the dock becomes unknown, the hold starts again, and the gap isn't counted as dock time.
4. A dock never attaches twice or detaches twice in a row, unless it was unknown in between.
5. A resent batch adds no events and no dock time.
6. A dock's state and its events are saved together or not at all.
7. A station's key can only upload, and only for that station's own docks.
8. Dock time that has been counted never changes, and a sheet has all of a batch or none of it.
9. Each station, and the dashboard, has at most one key. Any operator can replace or revoke it, whoever issued it.

## Other rules
- A new rule applies from the next sample. It keeps the dock's state and past events, and starts any hold again. Sending the rule that a dock already has changes nothing.
- A dock `is_silent` if it has no samples, or its newest is older than its allowed interval plus 5 minutes, which leaves time for a batch to arrive.
- A gap adds no `unknown` event if the dock is unknown already.
- If another program leaves a dock's state at odds with its latest event, its uploads fail with 500 until the rows are put right. An upload never builds on them.
- A name has 1 to 100 characters. A station's is unique, and a dock's is unique in its station. Neither can be renamed or deleted, and events are kept for good. Samples aren't kept.
- Only ADMIN_NAME and ADMIN_PASSWORD add an operator, once for each name. If a password is lost, start the server with a new name.
