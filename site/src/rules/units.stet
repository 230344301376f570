// The rules count in whole units, so that a comparison with a limit is exact.

pub const max_reach = 20_000
pub const max_degrees = 90
pub const max_limit = 10_000_000
pub const whole = 1000
pub const upright = 900
pub const torque_per_newton_meter = 1_000_000_000

pub type Kilograms = Decimal(1)
pub type Mass = Kilograms where 0.1 <= it <= 50_000.0, "Enter from 0.1 to 50,000 kg."

// How far a true weight may be from the one that was entered, either way.
pub type Tolerance = Kilograms
  where 0.0 <= it < 50_000.0, "Enter 0 or more, and less than the part's weight."

// A distance from the axis that the tube tilts on.
pub type Millimeters = Int where -max_reach <= it <= max_reach, "Enter from -20,000 to 20,000 mm."

// How far apart the marks on the rails are, in millimeters. They're counted from the axis.
pub type Spacing = Int where 1 <= it <= 500, "Enter a whole number from 1 to 500 mm."

pub type Degrees = Int where 0 <= it <= max_degrees, "Enter from 0° (level) to 90° (straight up)."

// The tube's angle above level, in tenths of a degree.
pub type Tilt = Int where 0 <= it <= upright

// A part of a weight or of a movement, in thousandths.
pub type Fraction = Int where 0 <= it <= whole

// A turning force, in billionths of a newton meter. A positive one pulls the nose down.
pub type Torque = Int

// The most turning force that something may carry, in whole newton meters.
pub type Limit = Int where 0 <= it <= max_limit, "Enter from 0 to 10,000,000 N·m."

// The size of a turning force. It's rounded up, so that an overload never reads as within a limit.
pub fn newton_meters(torque: Torque) -> Int {
  claim every limit: Limit { (result > limit) == exceeds(torque, limit) }

  torque.abs().ceil_div(torque_per_newton_meter)
}

pub fn exceeds(torque: Torque, limit: Limit) -> Bool {
  claim result == not (-limit * 1_000_000_000 <= torque <= limit * 1_000_000_000)

  torque.abs() > limit * torque_per_newton_meter
}

// The value that's part of the way from one number to another.
pub fn between(from: Int, to: Int, progress: Fraction) -> Int {
  claim min(from, to) <= result <= max(from, to)
  claim if progress == whole { result == to }

  // It's less than one unit from the exact value.
  claim ((result - from) * 1000 - (to - from) * progress).abs() < 1000

  from + (to - from) * progress / whole
}

expect newton_meters(-400_000_000_001) == 401
expect exceeds(-400_000_000_001, 400) and not exceeds(400_000_000_000, 400)
expect between(100, -300, 250) == 0
