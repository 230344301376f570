// What can be added to each lane, and sensible first settings for it.
import ./clip { Lane, Work }
import ./part { Part }
import ./rig { Rig }

const usual_percent = 90

// One of each kind of work in the lane, on a part that's ready for it if there is one. A kind is
// left out if the telescope has no part that it could ever be done to.
pub fn offers(lane: Lane, rig: Rig) -> List<Work> {
  kinds: List<Work> = [
    :take_weight(0, usual_percent),
    :set_down(0),
    :pick_up(0),
    :release(0),
    :unbolt(0),
    :bolt_on(0),
    :balance(:every_tilt),
    :slide(0, 0),
    :tilt(if rig.tilt == 0 { 90 } else { 0 }),
    :insert_pin,
    :pull_pin,
  ]
  kinds.filter(kind => kind.lane == lane).filter_map(kind => on_best_part(kind, rig))
}

fn on_best_part(kind: Work, rig: Rig) -> Work? {
  if kind.subject() is none { return kind }
  works = subjects(kind, rig.parts).map(part => done_to(kind, part))

  // An Unbolt is meant for the part that's hooked on, even if the hoist has too little of it.
  works.first_where(work => rig.obstacle_to(work) is none | some(:barely_held))
    else try works.first()
}

pub fn subjects(work: Work, parts: [Part]) -> List<Part> {
  parts.filter(part => if work is :slide(_, _) {
    part.rail() is not none
  } else {
    part.role != :structure
  })
}

// The same work on another part. A slide goes to the middle of that part's rail.
pub fn done_to(work: Work, part: Part) -> Work {
  match work {
    :take_weight(_, percent) => :take_weight(part.id, percent)
    :set_down(_) => :set_down(part.id)
    :pick_up(_) => :pick_up(part.id)
    :release(_) => :release(part.id)
    :unbolt(_) => :unbolt(part.id)
    :bolt_on(_) => :bolt_on(part.id)
    :slide(_, to) => :slide(part.id, part.rail().map(rail => (rail.low + rail.high) / 2) else to)
    :balance(_) | :tilt(_) | :insert_pin | :pull_pin => work
  }
}
