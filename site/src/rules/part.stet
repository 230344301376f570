// A part of the telescope: what it weighs, where it's mounted, and what carries its weight.
import ./units { Fraction, Mass, Millimeters, Tolerance, whole }

pub type PartId = Int
pub type Name = Text where not it.is_blank() and it.size <= 120, "Enter a short name."

// `along` points at the tube's nose. `across` points up while the tube is level.
pub type Direction = along | across

pub data Rail { direction: Direction, low: Millimeters, high: Millimeters } where low < high

pub type Role = structure | instrument | counterweight(Rail)

pub type Place =
  | on_telescope
  | shared(hoisted: Fraction)    // It's still bolted on, and the hoist has some of its weight.
  | on_hoist(lowered: Fraction)  // It hangs between its mount and the floor.
  | set_down

// Where a part's center of mass is while it's mounted.
pub data Position { along: Millimeters, across: Millimeters }

pub data Part {
  key id: PartId,
  name: Name,
  mass: Mass,
  tolerance: Tolerance = 0.0,
  position: Position,
  role: Role = :instrument,
  place: Place = :on_telescope,
}
  where role.allows(position) and tolerance < mass,
    "A counterweight has to be on its rail, and a tolerance less than the weight."

// A weight divided among what carries it, in tenths of a kilogram.
pub data Load { telescope: Int = 0, hoist: Int = 0, floor: Int = 0 }

pub spec fn have_own_ids(parts: [Part]) -> Bool {
  every one in 0..parts.size {
    every other in 0..parts.size { one == other or parts[one].id != parts[other].id }
  }
}

pub fn Rail.has(self, spot: Int) -> Bool { @low <= spot <= @high }

pub fn Position.toward(self, direction: Direction) -> Millimeters {
  match direction {
    :along => @along
    :across => @across
  }
}

pub fn Position.moved(self, direction: Direction, to: Millimeters) -> Position {
  match direction {
    :along => Position { ..self, along: to }
    :across => Position { ..self, across: to }
  }
}

pub fn Role.allows(self, position: Position) -> Bool {
  :counterweight(rail) = self else return true
  rail.has(position.toward(rail.direction))
}

pub fn Part.rail(self) -> Rail? {
  if @role is :counterweight(rail) { rail } else { none }
}

pub fn Part.can_slide(self) -> Bool { @role is :counterweight(_) and @place == :on_telescope }

// The ends of the rail stop it. A part that has no rail stays where it is.
pub fn Part.slid_to(self, spot: Int) -> Part {
  claim never panics

  rail = @rail() else return self
  Part { ..self, position: @position.moved(rail.direction, spot.clamp(rail.low, rail.high)) }
}

pub fn Part.is_hooked(self) -> Bool { @place is :shared(_) | :on_hoist(_) }

pub fn Part.load(self) -> Load {
  // The whole weight is accounted for, and nothing carries less than none of it.
  claim result.telescope + result.hoist + result.floor == @mass.units
  claim result.telescope >= 0 and result.hoist >= 0 and result.floor >= 0
  claim match @place {
    :on_telescope => result.telescope == @mass.units
    :shared(hoisted) => result.floor == 0 and result.hoist == @mass.units * hoisted / 1000
    :on_hoist(_) => result.hoist == @mass.units
    :set_down => result.floor == @mass.units
  }

  weight = @mass.units
  match @place {
    :on_telescope => Load { telescope: weight }
    :shared(hoisted) => {
      hoist = weight * hoisted / whole
      Load { telescope: weight - hoist, hoist }
    }
    :on_hoist(_) => Load { hoist: weight }
    :set_down => Load { floor: weight }
  }
}

test "a shared weight that doesn't divide evenly leaves the odd bit on the telescope" {
  position = Position { along: 0, across: 0 }
  camera = Part { id: 1, name: "Camera", mass: 10.1, position, place: :shared(500) }
  expect camera.load() == Load { telescope: 51, hoist: 50 }
}
