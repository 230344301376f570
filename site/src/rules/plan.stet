// Everything that the planner enters: the telescope, its limits and the clips.
import json { Json }
import ./clip { Clip, ClipId, Minute }
import ./part { Name, Part, PartId, have_own_ids }
import ./rig { Holder, Rig, are_same_parts }
import ./units { Degrees, Limit, Mass, Spacing, whole }

pub const max_parts = 24
pub const max_clips = 120
pub const min_extent = 100
pub const max_extent = 20_000

pub data Limits { motor: Limit, brake: Limit, pin: Limit, hoist: Mass }

pub type Extent = Int where min_extent <= it <= max_extent, "Enter from 100 to 20,000 mm."

// The tube's outline, which is used only for drawing.
pub data Tube { nose: Extent = 2600, tail: Extent = 1100, diameter: Extent = 1200 }

pub data Setup {
  title: Name,
  limits: Limits,
  tube: Tube = Tube {},
  first_tilt: Degrees = 0,
  starts_pinned: Bool = false,
  mark_spacing: Spacing = 1,

  // The telescope as it starts is known to have its entered turning force, at every tilt.
  is_start_measured: Bool = false,
}

pub type Parts = List<Part>
  where it.size <= max_parts and ids_differ(it) and not it.any(part => part.is_hooked())

pub type Clips = List<Clip>
  where it.size <= max_clips and Set.of(it.map(clip => clip.id)).size == it.size

pub data Plan { setup: Setup, parts: Parts, clips: Clips }
pub Plan is Json

fn ids_differ(parts: [Part]) -> Bool {
  claim result == have_own_ids(parts)

  for at, part in parts {
    if parts[..at].any(earlier => earlier.id == part.id) { return false }
  }

  true
}

pub fn Limits.for_holder(self, holder: Holder) -> Limit {
  match holder {
    :motor => @motor
    :brake => @brake
    :pin => @pin
  }
}

pub fn Plan.part(self, id: PartId) -> Part? { @parts.first_where(part => part.id == id) }

pub fn Plan.clip(self, id: ClipId) -> Clip? { @clips.first_where(clip => clip.id == id) }

pub fn Plan.end(self) -> Minute {
  claim every clip in @clips { clip.start + clip.minutes <= result }

  @clips.map(clip => clip.end()).max() else 0
}

pub fn Plan.has_tolerances(self) -> Bool { @parts.any(part => part.tolerance != 0.0) }

// The same job, with every weight taken to be exact.
pub fn Plan.as_entered(self) -> Plan {
  claim result.setup == @setup and result.clips == @clips and are_same_parts(result.parts, @parts)
  claim every at, part in @parts { result.parts[at] == Part { ..part, tolerance: 0.0 } }
  claim never panics

  Plan { ..self, parts: @parts.map(part => Part { ..part, tolerance: 0.0 }) }
}

pub fn Plan.first_rig(self) -> Rig {
  claim have_own_ids(result.parts)
  claim result.parts == @parts and result.tilt == @setup.first_tilt * 10
  claim result.holder == if @setup.starts_pinned { :pin } else { :brake }
  claim result.pin_depth == if @setup.starts_pinned { whole } else { 0 }

  rig = Rig { parts: @parts, tilt: @setup.first_tilt * 10 }
  if @setup.starts_pinned { Rig { ..rig, holder: :pin, pin_depth: whole } } else { rig }
}

test "ids differ just when a set of them is as large as the list" (parts: List<Part>) {
  expect ids_differ(parts) == (Set.of(parts.map(part => part.id)).size == parts.size)
}
