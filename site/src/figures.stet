// How numbers are written.
import ./rules/units { Torque, newton_meters }

pub fn clock(second: Int) -> Text { "{second / 60}:{(second % 60).zero_pad(2)}" }

pub fn force(torque: Torque) -> Text { limit(newton_meters(torque)) }

pub fn limit(amount: Int) -> Text { "{amount.with_commas()} N·m" }

pub fn kilograms(tenths: Int) -> Text {
  fraction = if tenths % 10 == 0 { "" } else { ".{tenths % 10}" }
  "{(tenths / 10).with_commas()}{fraction} kg"
}

pub fn give_or_take(tenths: Int, tolerance: Int) -> Text {
  if tolerance == 0 { kilograms(tenths) } else { "{kilograms(tenths)} ± {kilograms(tolerance)}" }
}

// The sign is always shown, since a missed one would put a weight on the wrong side of the axis.
pub fn offset(millimeters: Int) -> Text {
  sign = if millimeters > 0 { "+" } else if millimeters < 0 { "−" } else { "" }
  "{sign}{millimeters.abs().with_commas()} mm"
}

pub fn angle(tilt: Int) -> Text { "{(tilt + 5) / 10}°" }

pub fn leaning(torque: Torque) -> Str {
  if torque > 0 { "Nose-heavy" } else if torque < 0 { "Tail-heavy" } else { "In balance" }
}

expect clock(3725) == "62:05"
expect kilograms(24005) == "2,400.5 kg" and kilograms(600) == "60 kg"
expect [-1500, 0, 45].map(offset) == ["−1,500 mm", "0 mm", "+45 mm"]
