# Reviews

## 2027-01-07: independent review
Tried on the built server and Postgres 15:
- A separately written model, over 150 docks, 45,000 samples and 47 monthly sheets. Three senders raced for each dock on two servers, while one server was killed and the database's connections were cut. The database had an odd time zone, date style and default isolation. Every event and every cell agreed.
- Times with nanoseconds, offsets and a leap second; the largest and smallest rules and voltages; odd names, ids, months and cursors; and README.md's example.
- A dock with a million events, a sheet of 300,000 docks (2 s), 300 full batches at once, 600 uploads that stall in mid-body, and revoking a key that's busy uploading.
- Another program editing, deleting, truncating and inserting rows, and a second operator.

### Bugs
1. **A dashboard key outlives its revocation if another operator issued it.** (Since fixed.) As olga, `POST /dashboard/key`. Her password is lost, so restart with `ADMIN_NAME=pia`, as NOTES.md says. As pia, `POST /dashboard/key` or `DELETE /dashboard/key`. Olga's key should now get 401, since README.md says that these end the last key, as they do for a station's. They answer 201 and 204, and her key goes on reading every dock, event and sheet. Without her password, no route can end it.

### For the owner to decide
Each of these was tried. The program does what README.md or NOTES.md says, and SPEC.md doesn't settle it. The most harmful is first. (Since decided. Receipts now report lost samples, an operator can be removed, and a clock step no longer spoils a batch. The rest stays as it is, and NOTES.md has those rules.)
1. **Should a lost batch count if it's resent after a later one?** Of three one-minute batches sent in the order 1, 3, 2, the second gets 200 with `ignored: 60`, just like a harmless resend. A 40-second removal in it is never shown, and the minute stays unknown. This is safe only if stations wait for each 200 before they send the next batch. Otherwise the service would have to keep samples and rewrite events, or at least report the loss.
2. **Should it be possible to remove an operator?** After a new operator is added, the old one's password and sessions still work, and can revoke or replace every key. That's harmless for a forgotten password, but someone who has left, or who has stolen a password and changed it, can't be shut out. Nor does a new password end the station keys that a thief has issued.
3. **What should happen when a station's clock is set back?** After a sample that was 4 minutes ahead, the next 200 seconds of true samples got 200 and were ignored, and the dock showed `attached` and not silent while it was empty. If the step, or a repeated time, is inside a batch, all of it gets 400 on every resend, so the station has to drop or mend it.
4. **Should a new rule reach back to samples that haven't arrived?** It does. Raising `max_gap_ms` to 2 hours while a station was silent made that hour count as docked. Lowering it while a station had an hour of samples waiting made that hour unknown. Neither can be undone. The alternative is to apply a rule from the time when it was set.
5. **Should a station that goes quiet for good get an `unknown` event?** It gets none, so a dashboard that follows only `state` or the events shows the scanner as docked for ever. It has to look at `is_silent` too. Likewise, a sheet doesn't say that a station still has samples to send, so a past month's figures can still grow.
6. **Should a station have a quota?** With `hold_ms: 0` and a `max_gap_ms` shorter than its sampling interval, one key saved a million events (280 MB) in 37 s, and events can't be deleted. Sixty such batches at once kept the dashboard waiting for 7 s.
7. **Will other programs write to the database?** An event that one inserted was listed, and put 100 made-up hours on the sheet, with no warning until the dock's next event failed with 500. Moving `last_sample_at` a day on added a day, and nothing noticed. Giving them read-only access rules both out.
8. **Are months in UTC right for the warehouse?** Elsewhere, some hours of a month's first or last day go on the neighboring sheet.

## 2027-01-07: second independent review, after late samples and offsets
Tried on the built server and Postgres 15:
- A separately written model that keeps every sample, over 900 docks and 34,000 batches on two servers, with changing offsets and rules, shuffled and resent batches, and dashboards that had fallen behind. Every receipt, event and revision agreed, as did both months' sheets.
- Two senders and a dashboard racing on each of 12 docks, while offsets changed, one server was killed and the database's connections were cut.
- Odd offsets, ids and months; stamps from the year -5000 to 9999 under the largest offsets; the edges of 1970 and of 7 days; and the clock route as a stranger, a station, a dashboard and a removed operator.
- A week's backlog in either order (4 s, or 9 s with a day's hold), 3,000 changes of offset, and a correction before a million events (20 s, and it was saved). During a long correction: a live batch, a new offset, a new rule and revoking the key.

### Bugs
None found.

### For the owner to decide
Each of these was tried, and follows the rules in NOTES.md. The most harmful is first. (Since decided. A change of offset now closes the past, and an earlier stamp takes the next one's offset. README.md gives the limits that stay.) Times and rules are as in the ticket's cases, and a receipt is (accepted, late, ignored, lost, new_events).
1. **Should an operator be able to say that a clock has gone back?** This is the open question in NOTES.md, and it costs more than an unknown hour.
   - *It can make up events.* With offset -3600000, send 3600 to 4199 and 4800 to 7200 at 5000 mV. Set the clock right and the offset to 0, as README.md advises, and send 3601 to 7299 at 0 mV. That gets (699, 600, 3000, 0, 2). The dock now has a detach at 602 and ten empty minutes, in a gap from an hour before the scanner was taken out. Nothing can undo that.
   - *An offset can't correct a clock that jumps back.* Send 0 to 7199, let the clock drop an hour, and set 3600000 at once. The next hour's samples, stamped 3600 to 7199, get (0, 0, 3600, 0, 0), just like a harmless resend. A larger jump loses more.
2. **Should a late batch that fits inside an allowed pause be reported?** With `max_gap_ms` 120000, send 0 to 59, 120 to 179, and then 60 to 119 with the scanner out for 40 seconds. The last gets (0, 0, 60, 0, 0), the removal is never shown, and the sheet counts it as docked. So batches are safe in any order only if each is longer than the allowed interval.
3. **Should lowering an offset let live samples fill an old gap?** The ticket says so. Send 0 to 59 and 120 to 239 at 5000 mV, set -180000, and send 240 to 299 at 0 mV. They're taken as late, so the dock gets a detach at 62 and an attach at 122, and shows `attached` while it's empty. A mistyped offset does the same, for good.
4. **Should samples that an offset costs be reported, or be recoverable?** Each of these gets 200 with `lost: 0`:
   - Send 0 to 1199, set -600000 by mistake for 600000, and send 1200 to 1499. All 300 are ignored, and still are when they're resent with the sign put right.
   - Send 600 to 1199, set 600000, and send the backlog 0 to 599. It lands on the samples that the dock has, and all 600 are ignored.
   - An hour-fast station that retries its refused batches gets them in 55 minutes later, with the wrong times. Setting -3600000 then costs the next 55 minutes of samples.

## 2027-01-07: third independent review, of upgrades, accounts and load
Tried on the built server and Postgres 15, where the last review didn't look:
- Upgrades from four older builds (04afa52, fa39ba9, 2771a34 and 3eaacbd), directly and in turn, with three new copies starting at once. A separately written model agreed on every receipt, event, revision and sheet, over 728 docks and 43,000 batches. Sessions and keys went on working, and no old build would start again.
- Removing operators whose names are addresses or aren't ASCII, and one with 40 writes under way. Revoking a key during 24 late uploads. Keys for 1,100 stations, and replacing one 1,050 times.
- Odd bodies, headers and queries; the largest rules with late samples; and dock names that look like formulas or rows.
- 1,000 docks with two million events, then a dump and a restore. Speed against the build before offsets: a batch of 10 takes 4.7 ms where it took 3.6, and one of 10,000 takes the same.
- Backlogs that close thousands of gaps, with and without another program reading the database.

### Bugs
1. **A backlog that closes thousands of gaps takes half a minute, and can fail with 503.** (Since fixed.) README.md gives about 2 s for a correction of 50,000 events, and a failure only well past 300,000. The ticket for late batches says that the largest one succeeds on a dock with 50,000 later events. So each batch below should get 200 within a few seconds. Times are in seconds, samples are 5000 mV, and each dock is in a new database.
   - *One batch.* With `hold_ms` 0 and `max_gap_ms` 1000, send the even seconds from 0 to 20000, which gives 20,001 events. Then send the 10,000 odd seconds in one batch. It should get (10000, 10000, 0, 0, -20000). Over seven tries, four of them with 50,000 more events after it, it got that four times, in 27 to 31 s. The other three got 503 after 31 s, and saved nothing. The same batch at 0 mV, which leaves the count of events as it is, takes 1 s. Closing 1,000, 2,500 and 5,000 gaps takes 0.5, 1.7 and 6 s.
   - *A day's backlog, while another program reads.* With the ticket's rule, send 8i, 8i+1 and 8i+2 for each i from 0 to 10000. In psql, run `begin isolation level repeatable read read only; select count(*) from dock;` and leave it open, as a backup or a long report would. README.md allows that. Then send all the missing seconds, oldest first, in batches of 10,000. They took 2, 5 and 15 s, and the fourth got 503 after 31 s, as did its resend. It was taken once the reader had gone. With no reader, each takes 1 to 3 s.

   The dock's live uploads wait meanwhile: one took 22 s. No answer was wrong, and nothing is lost if the station keeps resending. It takes a very patchy link to leave this many gaps.

### For the owner to decide
Nothing new. The last review's four questions are still open.
