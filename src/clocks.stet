// Corrects the times that a station sends, which are its samples' *stamps*. A stamp keeps the
// offset that it first got, or a batch that's resent after a change of offset would count again.
// It uses no database, and src/eras.stet loads and saves what it needs.
import sql { Row }
import ./clocks_spec { end_by, fixed_offset, keeps_offsets, offset_of }
import ./debounce { Sample }
import ./debounce_spec { are_covered }

// This is added to the times that a station sends, so it's negative for a fast clock.
pub type OffsetMs = Int where -86_400_000 <= it <= 86_400_000

// The stamps that have one offset. They run from just after the era before, or from the beginning
// of time, up to `last_stamp`.
pub data Era is Row { offset_ms: OffsetMs, last_stamp: Moment }

pub data DockClock {
  offset_ms: OffsetMs,  // The station's current one.
  eras: List<Era>,      // Oldest first. Only the last can grow.
}

// Only a stamp that's later than all that the dock has been sent gets the current offset.
fn DockClock.offset_for(edit self, stamp: Moment) -> OffsetMs {
  claim result == offset_of(old self, stamp) and fixed_offset(@eras, stamp) == result
  claim keeps_offsets(old @eras, @eras)
  claim every other: Moment {
    offset_of(self, other) == offset_of(old self, other)
      and (fixed_offset(@eras, other) is none)
        == (fixed_offset(old @eras, other) is none and other > stamp)
  }

  claim if fixed_offset(old @eras, stamp) is not none { self == old self }

  if @eras.first_where(era => stamp <= era.last_stamp) is some(era) { return era.offset_ms }

  if @eras.last()?.offset_ms == @offset_ms {
    @eras[@eras.size - 1].last_stamp = stamp
  } else {
    @eras.push(Era { offset_ms: @offset_ms, last_stamp: stamp })
  }

  @offset_ms
}

pub fn DockClock.correct(edit self, samples: [Sample]) -> List<Sample> {
  // A sample's time depends on its stamp alone, and not on the rest of its batch.
  claim result.size == samples.size and every i, sample in samples {
    result[i].mv == sample.mv
      and result[i].at == sample.at + Duration.from_ms(offset_of(old self, sample.at))
  }

  claim every stamp: Moment { offset_of(self, stamp) == offset_of(old self, stamp) }

  // From now on every stamp up to the batch's latest has that offset, and no later one is fixed.
  claim every stamp: Moment {
    (fixed_offset(@eras, stamp) is none)
      == (fixed_offset(old @eras, stamp) is none and every sample in samples { stamp > sample.at })
  }

  claim keeps_offsets(old @eras, @eras)
  claim if every sample in samples { fixed_offset(old @eras, sample.at) is not none } {
    self == old self
  }

  // The dock's newest sample covers each batch that it has read, and so covers its eras too.
  claim every newest: Moment {
    if end_by(old @eras, newest) and are_covered(result, newest) { end_by(@eras, newest) }
  }

  // A station whose offset has always been 0 keeps its own times.
  claim if old @offset_ms == 0 and (old @eras).all(era => era.offset_ms == 0) {
    result == samples and @eras.all(era => era.offset_ms == 0)
  }

  var corrected = List<Sample>()
  for sample in samples {
    offset = Duration.from_ms(@offset_for(sample.at))
    corrected.push(Sample { ..sample, at: sample.at + offset })
  }

  corrected
}
