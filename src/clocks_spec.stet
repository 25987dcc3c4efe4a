// Which offset a stamp gets, and why a resend lands where it did the first time.
import ./clocks { DockClock, Era }
import ./debounce { Sample }

// The offset of the first era that reaches the stamp.
pub spec fn fixed_offset(eras: [Era], stamp: Moment) -> Int? {
  eras.first_where(era => stamp <= era.last_stamp)?.offset_ms
}

pub spec fn offset_of(clock: DockClock, stamp: Moment) -> Int {
  fixed_offset(clock.eras, stamp) else clock.offset_ms
}

// Each stamp that had a fixed offset still has it.
pub spec fn keeps_offsets(before: [Era], after: [Era]) -> Bool {
  every stamp: Moment {
    if fixed_offset(before, stamp) is some(offset) { fixed_offset(after, stamp) == offset }
  }
}

// No stamp in the eras has a time after `newest`.
pub spec fn end_by(eras: [Era], newest: Moment) -> Bool {
  every era in eras { era.last_stamp + Duration.from_ms(era.offset_ms) <= newest }
}

// ## What must never go wrong

// Whatever offsets and batches come in between, a resend has the same times and changes no era. The
// rules for reading a batch then take none of it.
pub fn resend_lands_the_same(
  clock: DockClock,
  batch: [Sample],
  later: DockClock,
) -> ProofOnly<Bool> {
  claim result

  var first_clock = copy clock, later_clock = copy later
  first = first_clock.correct(batch)
  again = later_clock.correct(batch)
  proof_only(
    if keeps_offsets(first_clock.eras, later.eras) { again == first and later_clock == later }
  )
}

// `clock` and `newest` are a dock's at a change of offset. Until the next, it only takes samples
// after `newest`. Those all have the one offset, and later stamps than any that it had been sent,
// so they keep the order of their stamps, both among themselves and with the earlier ones.
pub proof fn order_is_kept(clock: DockClock, newest: Moment, stamp: Moment) {
  require end_by(clock.eras, newest)

  claim if stamp + Duration.from_ms(offset_of(clock, stamp)) > newest {
    offset_of(clock, stamp) == clock.offset_ms
      and every era in clock.eras { era.last_stamp < stamp }
  }
}
