// A clip is one piece of work on the timeline.
import ./balance { Goal }
import ./part { PartId }
import ./units { Degrees, Fraction, Millimeters, whole }

// A job has to fit in an eight-hour shift.
pub const max_minutes = 480

pub const max_percent = 100

pub type ClipId = Int
pub type Minute = Int where 0 <= it <= max_minutes, "Enter from 0 to 480 minutes."
pub type Length = Int where 1 <= it <= max_minutes, "Enter from 1 to 480 minutes."
pub type Percent = Int where 1 <= it <= max_percent, "Enter from 1 to 100%."

pub table Lane | label: Str {
  hoist        | "Hoist"
  bolts        | "Bolts"
  weights      | "Weights"
  tilt         | "Tilt"
  pin          | "Pin"
}

pub table Work                                | lane: Lane | label: Str    | usual_minutes: Length {
  take_weight(part: PartId, percent: Percent) | :hoist     | "Take weight" | 4
  set_down(part: PartId)                      | :hoist     | "Set down"    | 4
  pick_up(part: PartId)                       | :hoist     | "Lift up"     | 4
  release(part: PartId)                       | :hoist     | "Release"     | 4
  unbolt(part: PartId)                        | :bolts     | "Unbolt"      | 5
  bolt_on(part: PartId)                       | :bolts     | "Bolt on"     | 5
  balance(goal: Goal)                         | :weights   | "Balance"     | 4
  slide(part: PartId, to: Millimeters)        | :weights   | "Slide"       | 3
  tilt(to: Degrees)                           | :tilt      | "Tilt"        | 4
  insert_pin                                  | :pin       | "Insert pin"  | 2
  pull_pin                                    | :pin       | "Pull pin"    | 2
}

pub data Clip { key id: ClipId, work: Work, start: Minute, minutes: Length }
  where start + minutes <= max_minutes

// The part that the work is done to, if it names one.
pub fn Work.subject(self) -> PartId? {
  match self {
    :take_weight(part, _) | :slide(part, _) => part
    :set_down(part) | :pick_up(part) | :release(part) | :unbolt(part) | :bolt_on(part) => part
    :balance(_) | :tilt(_) | :insert_pin | :pull_pin => none
  }
}

pub fn Clip.end(self) -> Minute { @start + @minutes }

// The time from one second of the job up to another.
pub data Span { first: Int, end: Int } where 0 <= first < end <= max_minutes * 60

// How far along some work is at a second of the job. A minute's last second shows how that minute
// ends. So the motor is checked at the very end of a tilt, before the brake takes over, with all
// other work as it is then.
pub fn Span.progress(self, second: Int) -> Fraction {
  claim is_even_pace(result, second, @first, @end - @first)

  shown = if second % 60 == 59 { second + 1 } else { second }
  if shown >= @end { return whole }
  if shown <= @first { return 0 }
  (shown - @first) * whole / (@end - @first)
}

pub fn Clip.progress(self, second: Int) -> Fraction {
  claim is_even_pace(result, second, @start * 60, @minutes * 60)

  Span { first: @start * 60, end: @end() * 60 }.progress(second)
}

// It starts from nothing, and keeps within a thousandth of an even pace until it's complete.
spec fn is_even_pace(progress: Int, second: Int, first: Int, length: Int) -> Bool {
  elapsed = second - first + if second % 60 == 59 { 1 } else { 0 }
  if elapsed <= 0 { return progress == 0 }
  if elapsed >= length { return progress == 1000 }
  progress * length <= elapsed * 1000 < (progress + 1) * length
}

// The second at which some of the clip's turns are done, if its time is shared out among `turns`.
pub fn Clip.after_turns(self, done: Int, turns: Int) -> Int {
  require 0 <= done <= turns, 0 < turns < 60

  // It's never a minute's last second, which shows a later moment than its own.
  claim result % 60 != 59

  @start * 60 + @minutes * 60 * done / turns
}

// Whether two pieces of work can't be done at the same time.
pub fn Work.clashes_with(self, other: Work) -> Bool {
  is_same_part = @subject() is not none and @subject() == other.subject()
  is_same_part or @lane == other.lane or lanes_clash(@lane, other.lane)
}

table lanes_clash(one: Lane, other: Lane) -> Bool {
  :hoist or :bolts or :tilt | :hoist or :bolts or :tilt => true
  :pin or :tilt             | :pin or :tilt             => true
  _                         | _                         => false
}

test "a clip runs from nothing to complete within its own seconds" {
  clip = Clip { id: 1, work: :tilt(0), start: 2, minutes: 4 }
  expect [120, 240, 358, 359].map(second => clip.progress(second)) == [0, 500, 991, 1000]
}

test "a clash goes both ways" (one: Work, other: Work) {
  expect one.clashes_with(other) == other.clashes_with(one)
}
