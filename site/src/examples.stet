// Jobs to start from. They all use the same invented telescope.
import ./rules/clip { Clip, Work }
import ./rules/part { Part, Position, Rail }
import ./rules/plan { Limits, Plan, Setup }

pub table Example | title: Str {
  camera_swap     | "Swap the camera for the spectrograph"
  upright_trap    | "Take the camera off while upright"
  no_pin          | "Rebalance during the lift, with no pin"
  blank           | "New job"
}

const camera = 2
const spectrograph = 3
const main_weight = 4

const limits = Limits { motor: 400, brake: 800, pin: 3500, hoist: 250.0 }

const parts: List<Part> = [
  Part {
    id: 1,
    name: "Tube and mirrors",
    mass: 2400.0,
    position: Position { along: -37, across: -45 },
    role: :structure,
  },
  Part { id: camera, name: "Camera", mass: 180.0, position: Position { along: -1500, across: 0 } },
  Part {
    id: spectrograph,
    name: "Spectrograph",
    mass: 120.0,
    position: Position { along: -1450, across: 60 },
    place: :set_down,
  },
  Part {
    id: main_weight,
    name: "Main weight",
    mass: 150.0,
    position: Position { along: 1400, across: 760 },
    role: :counterweight(Rail { direction: :along, low: -700, high: 1900 }),
  },
  Part {
    id: 5,
    name: "Trim weight",
    mass: 60.0,
    position: Position { along: 2480, across: -100 },
    role: :counterweight(Rail { direction: :across, low: -450, high: 450 }),
  },
]

pub fn Example.plan(self) -> Plan {
  setup = Setup { title: @title, limits }
  match self {
    :camera_swap => Plan { setup: Setup { ..setup, first_tilt: 40 }, parts, clips: camera_swap() }
    :upright_trap => Plan { setup: Setup { ..setup, first_tilt: 90 }, parts, clips: upright_trap() }
    :no_pin => Plan { setup, parts, clips: no_pin() }
    :blank => Plan { setup, parts, clips: [] }
  }
}

// Nobody rebalances for the lighter spectrograph, which leaves a first visitor something to fix.
fn camera_swap() -> List<Clip> {
  in_sequence([
    :tilt(0),
    :insert_pin,
    :take_weight(camera, 90),
    :unbolt(camera),
    :set_down(camera),
    :pick_up(spectrograph),
    :bolt_on(spectrograph),
    :release(spectrograph),
    :pull_pin,
    :tilt(70),
  ])
}

// An upright tube hides its imbalance until it's tilted.
fn upright_trap() -> List<Clip> {
  in_sequence([
    :insert_pin,
    :take_weight(camera, 90),
    :unbolt(camera),
    :set_down(camera),
    :pull_pin,
    :tilt(20),
  ])
}

fn no_pin() -> List<Clip> {
  slide = Clip { id: 5, work: :slide(main_weight, -400), start: 0, minutes: 4 }
  in_sequence([:take_weight(camera, 100), :unbolt(camera), :set_down(camera), :tilt(60)]) + [slide]
}

fn in_sequence(works: [Work]) -> List<Clip> {
  var clips = List<Clip>(), start = 0
  for at, work in works {
    clips.push(Clip { id: at + 1, work, start, minutes: work.usual_minutes })
    start += work.usual_minutes
  }

  clips
}
