// What a station is told about its batch.
import json { Json }
import ./debounce { Outcome, Rule, Sample }
import ./debounce_spec { History, after_batch, not_new_times }
import ./late { Choice }

// `late` counts some of the accepted samples, and `lost` some of the ignored ones. `new_events` is
// the change in the dock's count of events, which late samples can lower.
pub data Receipt is Json { accepted: Int, late: Int, ignored: Int, lost: Int, new_events: Int }

// `outcome` is from reading the batch's new samples, and `choice` is from judging the rest.
pub fn Receipt.of(samples: [Sample], outcome: Outcome, choice: Choice, new_events: Int) -> Receipt {
  claim result.accepted + result.ignored == samples.size
  claim result.late == choice.late.size and result.lost == choice.lost
  claim result.new_events == new_events

  // The accepted samples are those that the rule took as new, and the late ones.
  claim every before: History {
    every rule: Rule {
      if outcome.not_new == not_new_times(before, rule, samples) {
        after_batch(before, rule, samples).samples.size
          == before.samples.size + result.accepted - result.late
      }
    }
  } by {
    debounce_spec.takes_new_samples(before, rule, samples)
  }

  ignored = outcome.not_new.size - choice.late.size
  Receipt {
    accepted: samples.size - ignored,
    late: choice.late.size,
    ignored,
    lost: choice.lost,
    new_events,
  }
}
