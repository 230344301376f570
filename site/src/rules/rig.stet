// The telescope and its hoist at one moment, and what each kind of work does to them.
import ./balance { Slide }
import ./clip { Clip, Span, Work }
import ./part { Part, Place, Position }
import ./plan { max_parts }
import ./torque { exact_imbalance, imbalance }
import ./units { Fraction, Tilt, Torque, between, whole }

// The pin carries the turning force only while it's fully home, and the motor only during a tilt.
// At all other times it's the brake.
pub table Holder | label: Str {
  motor          | "Motor"
  brake          | "Brake"
  pin            | "Pin"
}

pub data Rig { parts: List<Part>, tilt: Tilt, holder: Holder = :brake, pin_depth: Fraction = 0 }

// The hoist has to hold this much of a part before its bolts come out.
const least_to_unbolt: Fraction = 800

// Why some work can't be done.
pub table Obstacle | reason: Str {
  no_such_part     | "That part is missing, or can't be moved like this."
  not_mounted      | "The part isn't bolted to the telescope."
  would_fall       | "The hoist isn't holding the part, so it would fall. It has to hold at least 80%."
  barely_held      | "The hoist has to hold at least 80% of the part, or it would drop onto the rope."
  not_hanging      | "The part isn't hanging free on the hoist."
  not_on_floor     | "The part isn't on the floor."
  not_hooked       | "The hoist isn't hooked to that part."
  hoist_in_use     | "The hoist is holding another part."
  tied_to_hoist    | "The hoist is still hooked on."
  off_rail         | "That position is past the end of the rail."
  pinned           | "The pin is in."
  not_pinned       | "The pin isn't in."
  clash            | "It overlaps other work that has to finish first."
}

// Work that has begun. Its slides are fixed as it starts, so they're the ones on the job sheet.
pub data Motion { clip: Clip, slides: List<Slide> } where are_slides_for(slides, clip.work)

// A Slide clip sends its weight to the position that was typed in, and only Balance moves several.
pub fn are_slides_for(slides: [Slide], work: Work) -> Bool {
  match work {
    :slide(part, to) => slides is [only] and only.part == part and only.to == to
    :balance(_) => slides.size <= max_parts
    else => slides.is_empty()
  }
}

// When one of the slides is made. They're made one after another, in equal parts of the clip's
// time.
pub fn Motion.turn(self, at: Int) -> Span {
  require 0 <= at < @slides.size

  // The turns fill the clip, and each is within a second of an equal part of it.
  claim if at == 0 { result.first == @clip.start * 60 }
  claim if at == @slides.size - 1 { result.end == @clip.end() * 60 }
  claim ((result.end - result.first) * @slides.size - @clip.minutes * 60).abs() < @slides.size

  Span { first: @clip.after_turns(at, @slides.size), end: @clip.after_turns(at + 1, @slides.size) }
}

// Where the weight of one of the slides is on its rail.
pub fn Motion.spot(self, at: Int, second: Int) -> Int {
  require 0 <= at < @slides.size

  between(@slides[at].from, @slides[at].to, @turn(at).progress(second))
}

// No part has been lost or added, and each has the weight and the rail that it had.
pub spec fn are_same_parts(parts: [Part], before: [Part]) -> Bool {
  parts.size == before.size and every at in 0..parts.size {
    parts[at].id == before[at].id
      and parts[at].mass == before[at].mass
      and parts[at].role == before[at].role
  }
}

// The pin is all the way out, and nothing is hooked to the hoist.
pub spec fn Rig.is_free_to_turn(self) -> Bool {
  @pin_depth == 0 and every part in @parts { part.place is :on_telescope | :set_down }
}

// Each kind of work changes just one aspect of the telescope.
pub type Aspect = axis | positions | places

pub spec fn aspect_of(work: Work) -> Aspect {
  match work {
    :tilt(_) | :insert_pin | :pull_pin => :axis
    :balance(_) | :slide(_, _) => :positions
    else => :places
  }
}

pub spec fn Rig.agrees_with(self, other: Rig, aspect: Aspect) -> Bool {
  @parts.size == other.parts.size and match aspect {
    :axis => @tilt == other.tilt and @holder == other.holder and @pin_depth == other.pin_depth
    :positions => every at in 0..@parts.size { @parts[at].position == other.parts[at].position }
    :places => every at in 0..@parts.size { @parts[at].place == other.parts[at].place }
  }
}

// The motion's aspect is as it would be at this second, had the work begun from `start`.
pub spec fn Rig.shows(self, motion: Motion, second: Int, start: Rig) -> Bool {
  progress = motion.clip.progress(second)
  @parts.size == start.parts.size and match motion.clip.work {
    :tilt(to) => @tilt == between(start.tilt, to * 10, progress)
      and @holder == :motor
      and @pin_depth == start.pin_depth
    :insert_pin => @tilt == start.tilt and @holder == start.holder and @pin_depth == progress
    :pull_pin => @tilt == start.tilt and @holder == :brake and @pin_depth == whole - progress
    :balance(_) | :slide(_, _) => every at in 0..@parts.size {
      @parts[at].position == position_after(start.parts[at], motion, second)
    }
    else => every at in 0..@parts.size {
      @parts[at].place == place_after(start.parts[at], motion.clip.work, progress)
    }
  }
}

pub spec fn Rig.shows_finished(self, motion: Motion, start: Rig) -> Bool {
  @parts.size == start.parts.size and match motion.clip.work {
    :tilt(to) => @tilt == to * 10 and @holder == :brake and @pin_depth == start.pin_depth
    :insert_pin => @tilt == start.tilt and @holder == :pin and @pin_depth == whole
    else => @shows(motion, motion.clip.end() * 60, start)
  }
}

pub spec fn position_after(part: Part, motion: Motion, second: Int) -> Position {
  at = motion.slides.find_where(slide => slide.part == part.id) else return part.position
  :counterweight(rail) = part.role else return part.position
  part.position.moved(rail.direction, motion.spot(at, second).clamp(rail.low, rail.high))
}

pub spec fn place_after(part: Part, work: Work, progress: Fraction) -> Place {
  if work.subject() == part.id { place_during(work, part.place, progress) } else { part.place }
}

// The turning force and the hoist's load, as sums that can't overflow.
pub spec fn Rig.exact_torque(self) -> Int { exact_imbalance(@parts, @tilt) }
pub spec fn Rig.hoisted(self) -> Int { @parts.sum(part => part.load().hoist) }

pub fn Rig.torque(self) -> Torque {
  claim result == @exact_torque()

  imbalance(@parts, @tilt)
}

pub fn Rig.hooked_part(self) -> Part? { @parts.first_where(part => part.is_hooked()) }

pub fn Rig.obstacle_to(self, work: Work) -> Obstacle? {
  if work.subject() is some(id) {
    part = @parts.first_where(part => part.id == id) else return :no_such_part
    if part.role == :structure { return :no_such_part }
    is_hoist_taken = @parts.any(other => other.is_hooked() and other.id != id)
    if is_hoist_taken and work is :take_weight(_, _) | :pick_up(_) { return :hoist_in_use }
    return obstacle_to_moving(part, work)
  }

  match work {
    :tilt(_) | :insert_pin if @holder == :pin => :pinned
    :tilt(_) if @hooked_part() is not none => :tied_to_hoist
    :pull_pin if @holder != :pin => :not_pinned
    else => none
  }
}

fn obstacle_to_moving(part: Part, work: Work) -> Obstacle? {
  match (work, part.place) {
    (:take_weight(_, _), :on_telescope | :shared(_)) => none
    (:unbolt(_), :shared(hoisted)) if hoisted < least_to_unbolt => :barely_held
    (:unbolt(_) | :release(_), :shared(_)) => none
    (:unbolt(_), :on_telescope) => :would_fall
    (:release(_), :on_telescope) => :not_hooked
    (:set_down(_) | :bolt_on(_), :on_hoist(_)) => none
    (:set_down(_) | :bolt_on(_), _) => :not_hanging
    (:pick_up(_), :set_down) => none
    (:pick_up(_), _) => :not_on_floor
    (:slide(_, to), :on_telescope) => {
      rail = part.rail() else return :no_such_part
      if rail.has(to) { none } else { :off_rail }
    }
    (:slide(_, _), :shared(_)) => :tied_to_hoist
    else => :not_mounted
  }
}

// Does the work up to a second of the job, starting from how things were before it began.
pub fn Rig.advance(edit self, motion: Motion, second: Int) {
  claim are_same_parts(@parts, old @parts)
  claim @shows(motion, second, old self)
  claim every aspect: Aspect {
    aspect == aspect_of(motion.clip.work) or @agrees_with(old self, aspect)
  }

  progress = motion.clip.progress(second)
  match motion.clip.work {
    :tilt(degrees) => {
      @tilt = between(@tilt, degrees * 10, progress)
      @holder = :motor
    }
    :insert_pin => @pin_depth = progress
    :pull_pin => (@pin_depth, @holder) = (whole - progress, :brake)
    else => for edit part in @parts { move_part(edit part, motion, second) }
  }
}

// Completes the work, and hands the turning force to whatever holds it next.
pub fn Rig.finish(edit self, motion: Motion) {
  claim are_same_parts(@parts, old @parts)
  claim @shows_finished(motion, old self)
  claim every aspect: Aspect {
    aspect == aspect_of(motion.clip.work) or @agrees_with(old self, aspect)
  }

  @advance(motion, motion.clip.end() * 60)
  if motion.clip.work is :tilt(_) { @holder = :brake }
  if motion.clip.work is :insert_pin { @holder = :pin }
}

fn move_part(edit part: Part, motion: Motion, second: Int) {
  if motion.slides.find_where(slide => slide.part == part.id) is some(at) {
    part = part.slid_to(motion.spot(at, second))
  } else if motion.clip.work.subject() == part.id {
    part.place = place_during(motion.clip.work, part.place, motion.clip.progress(second))
  }
}

// Whatever weight is still on the bolts passes to the hoist as they come out.
fn place_during(work: Work, before: Place, progress: Fraction) -> Place {
  hoisted = if before is :shared(share) { share } else { 0 }
  is_done = progress == whole
  match work {
    :take_weight(_, percent) => :shared(between(hoisted, percent * 10, progress))
    :unbolt(_) if is_done => :on_hoist(0)
    :unbolt(_) => :shared(between(hoisted, whole, progress))
    :set_down(_) if is_done => :set_down
    :set_down(_) => :on_hoist(progress)
    :pick_up(_) => :on_hoist(whole - progress)
    :bolt_on(_) if is_done => :shared(whole)
    :release(_) if is_done => :on_telescope
    :release(_) => :shared(between(hoisted, 0, progress))
    else => before
  }
}
