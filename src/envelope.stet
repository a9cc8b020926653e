// The least and the greatest value of a beam's force, over all loadings.
import ./beams { Range }
import ./figures { printed }

// `loading` is the first that gives this value as it's printed.
pub data Extreme { value: F64, loading: Size }

pub data Extremes { least: Extreme, greatest: Extreme }

// `ranges` has the force's range along the beam in each loading.
pub fn of(ranges: [Range]) -> Extremes {
  require ranges.size > 0

  (lows, highs) = (ranges.map(range => range.least), ranges.map(range => range.greatest))
  (some(least), some(greatest)) = (lows.min(), highs.max()) else panic("there are loadings")
  Extremes { least: first_giving(least, lows), greatest: first_giving(greatest, highs) }
}

fn first_giving(value: F64, values: [F64]) -> Extreme {
  figure = printed(value)
  loading = values.find_where(it => printed(it) == figure) else panic("it's one of the values")
  Extreme { value, loading }
}
