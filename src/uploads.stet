// The route that stations post their samples to.
import error
import json { Json }
import server/db { Tx }
import server/http { SignedIn }
import server/verbs { Verbs }
import ./access
import ./debounce { Sample }
import ./eras
import ./ledger
import ./receipt { Receipt }

pub fn add_routes(edit router: http.Router<Text>) {
  // The largest batch takes about 80 ms of CPU at a stretch, and several times that on a slow or
  // busy machine. Past the limit it would fail, and so would each resend.
  options = http.Options { caller_kinds: ["device"], max_body: 1 << 20, cpu: 2s }
  router.with(options, group => group.change("POST /docks/:id/samples", receive_batch))
}

type Samples = List<Sample> where it.size <= 10_000

data Batch is Json { samples: Samples }

// One sample from a wrong clock, far in the future, would make all the real ones look resent.
const max_clock_lead = 5m

fn check_times(samples: [Sample], now: Moment) {
  // A batch is accepted exactly when its times are from 1970 to 5 minutes ahead.
  claim succeeds
    == every sample in samples { 0 <= sample.at.micros() <= now.micros() + 5m.micros() }

  error.check(
    samples.all(sample => Moment.epoch() <= sample.at <= now + max_clock_lead),
    "A sample is from before 1970, or over 5 minutes in the future.",
    code: "bad_clock",
  )
}

// These steps are one transaction.
fn receive_batch(caller: SignedIn<Text>, edit tx: Tx, id: Int, batch: Batch) -> Receipt {
  station = access.uploader(edit tx, caller)
  var dock = eras.lock_and_load(edit tx, station, id, batch.samples)
  samples = dock.clock.correct(batch.samples)
  check_times(samples, Clock.now())

  // This refuses another station's dock, so it comes before anything else is saved.
  reply = ledger.save_batch(edit tx, station, id, samples, dock.closed)
  eras.save(edit tx, station, id, dock)
  reply
}
