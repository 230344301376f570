// Parts with round numbers, so that the tests' answers can be worked out by hand.
import ./part { Direction, Part, Position, Rail }
import ./units { Mass, Millimeters }

pub fn instrument(id: Int, mass: Mass, along: Millimeters, across: Millimeters = 0) -> Part {
  Part { id, name: "Camera {id}", mass, position: Position { along, across } }
}

// It starts on the axis, in the middle of a rail that runs `reach` each way.
pub fn counterweight(
  id: Int,
  mass: Mass,
  reach: Millimeters,
  direction: Direction = :along,
) -> Part {
  rail = Rail { direction, low: -reach, high: reach }
  Part { ..instrument(id, mass, 0), name: "Weight {id}", role: :counterweight(rail) }
}
