// Where things go in the side view. The nose points right, and y runs down the screen.
import ../rules/part { Part, Position }
import ../rules/plan { Plan }
import ../rules/units { Tilt, whole }

pub const width = 640.0
pub const height = 440.0
pub const floor = 408.0
pub const beam = 34.0
pub const pivot = Point { x: 320.0, y: 262.0 }

// How far the telescope may reach from the pivot, with room left for a part's own size.
const room_above = 212.0
const room_below = 118.0

pub data Point { x: F64, y: F64 }

// `floor_parts` are off the telescope at some time, and so need a place on the floor.
pub type Layout { scale: F64, heaviest: Int, floor_parts: List<Part> }

pub fn Layout.new(plan: Plan) -> Layout {
  tube = plan.setup.tube
  var extremes = plan.parts.flat_map(part => travel(part))
  extremes.push(Position { along: tube.nose, across: tube.diameter / 2 })
  extremes.push(Position { along: -tube.tail, across: -tube.diameter / 2 })
  var above = 1.0, below = 1.0
  for spot in extremes {
    distance = F64(spot.along).hypot(F64(spot.across))
    above = max(above, distance)
    below = max(below, F64(min(spot.along, 0)).hypot(F64(min(spot.across, 0))))
  }

  movable = plan.parts.filter(part => part.role != :structure)
  Layout {
    scale: min(room_above / above, room_below / below),
    heaviest: movable.map(part => part.mass.units).max() else 1,
    floor_parts: plan.parts.filter(part => {
      part.place == :set_down or plan.clips.any(clip => clip.work == :unbolt(part.id))
    }),
  }
}

// The two ends of a part's rail, or else its one position.
pub fn travel(part: Part) -> List<Position> {
  rail = part.rail() else return [part.position]
  [rail.low, rail.high].map(end => part.position.moved(rail.direction, end))
}

pub fn Layout.pixels(self, millimeters: Int) -> F64 { F64(millimeters) * @scale }

pub fn degrees(tilt: Tilt) -> F64 { F64(tilt) / 10.0 }

pub fn Layout.on_tube(self, position: Position, tilt: Tilt) -> Point {
  angle = degrees(tilt).to_radians()
  (along, across) = (@pixels(position.along), @pixels(position.across))
  Point {
    x: pivot.x + along * angle.cos() - across * angle.sin(),
    y: pivot.y - along * angle.sin() - across * angle.cos(),
  }
}

// A heavier part is drawn larger. Counterweights are solid metal, so they're smaller. A fixed
// structure is just a dot.
pub fn Layout.side(self, part: Part) -> F64 {
  if part.role == :structure { return 14.0 }
  bulk = (F64(part.mass.units) / F64(@heaviest)).cbrt()
  max(bulk * (if part.role == :instrument { 52.0 } else { 28.0 }), 12.0)
}

pub fn Layout.center(self, part: Part, tilt: Tilt) -> Point {
  mount = @on_tube(part.position, tilt)
  match part.place {
    :on_telescope | :shared(_) => mount
    :set_down => @on_floor(part)
    :on_hoist(lowered) => {
      // It swings clear of the tube before it goes down.
      (spot, progress) = (@on_floor(part), F64(lowered) / F64(whole))
      Point {
        x: mount.x + (spot.x - mount.x) * eased(progress / 0.6),
        y: mount.y + (spot.y - mount.y) * eased((progress - 0.4) / 0.6),
      }
    }
  }
}

// Parts from behind the axis are set down on the left, and the others on the right.
fn Layout.on_floor(self, part: Part) -> Point {
  is_left = @floor_parts.any(other => other.id == part.id and other.position.along < 0)
  row = @floor_parts.filter(other => (other.position.along < 0) == is_left)
  slot = row.find_where(other => other.id == part.id) else panic("the part never comes off")
  inset = 56.0 + F64(slot) * min(88.0, 200.0 / F64(row.size))
  Point { x: if is_left { inset } else { width - inset }, y: floor - @side(part) / 2.0 }
}

// A part hangs level once it's clear of its mount.
pub fn lean(part: Part, tilt: Tilt) -> F64 {
  match part.place {
    :on_telescope | :shared(_) => degrees(tilt)
    :on_hoist(lowered) => degrees(tilt) * (1.0 - eased(F64(lowered) / F64(whole)))
    :set_down => 0.0
  }
}

fn eased(progress: F64) -> F64 {
  part = progress.clamp(0.0, 1.0)
  part * part * (3.0 - 2.0 * part)
}

pub fn Point.translation(self) -> Text { "translate({@x.to_fixed(1)} {@y.to_fixed(1)})" }
