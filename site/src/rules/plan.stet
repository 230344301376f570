// Everything that the planner enters: the telescope, its limits and the clips.
import json { Json }
import ./clip { Clip, ClipId, Minute }
import ./part { Name, Part, PartId }
import ./rig { Holder, Rig }
import ./units { Degrees, Limit, Mass, whole }

pub const max_parts = 24
pub const max_clips = 120

pub data Limits { motor: Limit, brake: Limit, pin: Limit, hoist: Mass }

pub type Extent = Int where 100 <= it <= 20_000, "Enter from 100 to 20,000 mm."

// The tube's outline, which is used only for drawing.
pub data Tube { nose: Extent = 2600, tail: Extent = 1100, diameter: Extent = 1200 }

pub data Setup {
  title: Name,
  limits: Limits,
  tube: Tube = Tube {},
  first_tilt: Degrees = 0,
  starts_pinned: Bool = false,
}

pub type Parts = List<Part>
  where it.size <= max_parts
    and Set.of(it.map(part => part.id)).size == it.size
    and not it.any(part => part.is_hooked())

pub type Clips = List<Clip>
  where it.size <= max_clips and Set.of(it.map(clip => clip.id)).size == it.size

pub data Plan { setup: Setup, parts: Parts, clips: Clips }
pub Plan is Json

pub fn Limits.for_holder(self, holder: Holder) -> Limit {
  match holder {
    :motor => @motor
    :brake => @brake
    :pin => @pin
  }
}

pub fn Plan.part(self, id: PartId) -> Part? { @parts.first_where(part => part.id == id) }

pub fn Plan.clip(self, id: ClipId) -> Clip? { @clips.first_where(clip => clip.id == id) }

pub fn Plan.end(self) -> Minute {
  claim every clip in @clips { clip.start + clip.minutes <= result }

  @clips.map(clip => clip.end()).max() else 0
}

pub fn Plan.first_rig(self) -> Rig {
  rig = Rig { parts: @parts, tilt: @setup.first_tilt * 10 }
  if @setup.starts_pinned { Rig { ..rig, holder: :pin, pin_depth: whole } } else { rig }
}
