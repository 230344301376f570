// A field for a whole number that's never negative. The caller gives it its `value` and
// `on.change`, so an entry is read as the type of that value.
import ../rules/clip { Length, Minute, Percent, max_minutes, max_percent }
import ../rules/plan { Extent, max_extent, min_extent }
import ../rules/units { Degrees, Limit, max_degrees, max_limit }

pub table Range | low: Int   | high: Int {
  minute        | 0          | max_minutes
  length        | 1          | max_minutes
  percent       | 1          | max_percent
  degrees       | 0          | max_degrees
  limit         | 0          | max_limit
  extent        | min_extent | max_extent
}

// The browser allows just the numbers that the type of the same name does.
claim every range: Range {
  every number: Int { (range.low <= number <= range.high) == fits(number, range) }
}

pub view NumberField(label: Str, range: Range, ...input) {
  <label>{label} <input type="number" min={range.low} max={range.high} .../></label>
}

spec fn fits(number: Int, range: Range) -> Bool {
  match range {
    :minute => Minute.of(number) is not none
    :length => Length.of(number) is not none
    :percent => Percent.of(number) is not none
    :degrees => Degrees.of(number) is not none
    :limit => Limit.of(number) is not none
    :extent => Extent.of(number) is not none
  }
}
