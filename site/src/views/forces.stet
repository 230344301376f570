// The parts of the side view that show the turning force, and what's carrying it. They're drawn
// around the pivot.
import ../figures
import ../rules/rig { Holder, Rig }
import ../rules/units { Limit, newton_meters, whole }
import ../rules/worst { Force }
import ./labels { Anchor, Label }
import ./layout { pivot }

const radius = 156.0

// The arrow turns the way that the tube would with the entered weights. It grows with the force,
// ever more slowly, and is half of its full length at the brake's limit.
pub view TorqueArrow(force: Force, brake: Limit, is_over: Bool) {
  torque = force.entered
  size = F64(newton_meters(torque))
  sweep = 4.0 + 50.0 * size / (size + F64(max(brake, 1)))
  (x, y) = (radius * sweep.to_radians().sin(), -radius * sweep.to_radians().cos())

  if torque != 0 {
    <g class="arrow" class.over={is_over} transform="scale({if torque > 0 { 1 } else { -1 }} 1)">
      <path class="shaft" d="M0 {-radius} A{radius} {radius} 0 0 1 {x} {y}"/>
      <path d="M-2 {-radius - 10.0} l17 11 l-18 9 Z" transform="rotate({sweep})"/>
    </g>
  }
  for line, label in force_labels(force) key line {
    <text
      class="force"
      class.over={is_over and line == 0}
      class.entered={line == 1}
      text-anchor={label.anchor.name}
      font-size={label.size}
      x={label.x}
      y={label.y}
    >
      {label.words}
    </text>
  }
}

// These never move, so the other labels have to keep clear of them.
pub fn fixed_labels(force: Force) -> List<Label> {
  force_labels(force) + Holder.all.map(holder_label)
}

// They're on the other side from the arrow.
fn force_labels(force: Force) -> List<Label> {
  (worst, entered) = (figures.force(force.worst()), figures.force(force.entered))
  (x, anchor): (F64, Anchor) = if force.entered > 0 { (-10.0, :end) } else { (10.0, :start) }
  first = Label { words: entered, size: 18.0, origin: pivot, x, y: 6.0 - radius, anchor }
  if worst == entered {
    return if force.entered == 0 { [] } else { [first] }
  }

  [
    Label { ..first, words: "{worst} at worst" },
    Label { ..first, words: "{entered} as entered", size: 14.0, y: first.y + 22.0 },
  ]
}

fn holder_label(holder: Holder) -> Label {
  (x, y) = match holder {
    :motor => (-36.0, 96.0)
    :brake => (36.0, 96.0)
    :pin => (0.0, 121.0)
  }

  Label { words: holder.label, size: 12.0, origin: pivot, x, y }
}

pub view Holders(rig: Rig, is_over: Bool) {
  for holder in Holder.all {
    is_holding = holder == rig.holder
    <g
      class="device tone-{holder.name}"
      class.holding={is_holding}
      class.over={is_holding and is_over}
    >
      match holder {
        :motor => {
          <rect x="-47" y="55" width="26" height="24" rx="4"/>
          <circle
            class="pinion"
            r="10"
            transform="translate(-32 43) rotate({F64(rig.tilt) * 0.4})"
          />
        }
        :brake => {
          <path
            d="M-15 0 Q0 6 15 0 v11 h-9 v20 h-12 v-20 h-9 Z"
            transform="rotate(-33) translate(0 {if is_holding { 41 } else { 48 }})"
          />
        }
        :pin => {
          <path
            class="bolt"
            d="M-3.5 4 L0 0 l3.5 4 v46 h7 v7 h-21 v-7 h7 Z"
            transform="translate(0 {48 - 26 * rig.pin_depth / whole})"
          />
        }
      }
      label = holder_label(holder)
      <text font-size={label.size} x={label.x} y={label.y}>{label.words}</text>
    </g>
  }
}
