// The least and the greatest value of a beam's force, over all loadings.
import ./beams { Range }
import ./figures { printed }

// `loading` is the first that gives this value as it's printed.
pub data Extreme { value: F64, loading: Size }

pub data Extremes { least: Extreme, greatest: Extreme }

spec fn is_first_giving(extreme: Extreme, values: [F64]) -> Bool {
  extreme.loading < values.size
    and printed(values[extreme.loading]) == printed(extreme.value)
    and every earlier in 0..extreme.loading { printed(values[earlier]) != printed(extreme.value) }
}

// `ranges` has the force's range along the beam in each loading.
pub fn of(ranges: [Range]) -> Extremes {
  require ranges.size > 0

  // No loading lies outside the envelope.
  claim if every range in ranges { not range.least.is_nan() and not range.greatest.is_nan() } {
    every range in ranges {
      result.least.value <= range.least and range.greatest <= result.greatest.value
    }
  }

  // Each figure is one that the named loading gives, and that no earlier one does.
  claim is_first_giving(result.least, ranges.map(range => range.least))
  claim is_first_giving(result.greatest, ranges.map(range => range.greatest))

  (lows, highs) = (ranges.map(range => range.least), ranges.map(range => range.greatest))
  (some(least), some(greatest)) = (lows.min(), highs.max()) else panic("there are loadings")
  Extremes { least: first_giving(least, lows), greatest: first_giving(greatest, highs) }
}

fn first_giving(value: F64, values: [F64]) -> Extreme {
  figure = printed(value)
  loading = values.find_where(it => printed(it) == figure) else panic("it's one of the values")
  Extreme { value, loading }
}
