// The side view of the telescope at one moment.
import ../figures
import ../rules/balance { Slide, suggest }
import ../rules/part { Part }
import ../rules/plan { Plan, Tube }
import ../rules/rig { Rig }
import ../rules/units { Tilt, exceeds }
import ../rules/worst { force_on }
import ../words
import ./forces { Holders, TorqueArrow, fixed_labels }
import ./labels { Label, arrange }
import ./layout { Layout, Point, beam, degrees, floor, height, lean, pivot, travel, width }

pub view Scene(plan: Plan, rig: Rig) {
  var text_size = 12.0
  live layout = Layout(plan)
  live force = force_on(plan, rig)
  live limit = plan.setup.limits.for_holder(rig.holder)
  live is_over = exceeds(@force.worst(), @limit)
  live slides = suggest(rig.parts, rig.tilt, :every_tilt, plan.setup.mark_spacing)

  // There's one for each part, and then one for each slide.
  live labels = arrange(
    fixed_labels(@force),
    rig.parts.map(part => name_places(plan, part, rig.tilt, @layout, @text_size))
      + @slides.map(slide => figure_places(slide, rig, @layout, @text_size)),
  )

  // A small window shrinks the picture, so its words are drawn larger.
  task follow_window {
    loop {
      is_small = Window.matches_media("(max-width: 600px), (max-height: 760px)")
      @text_size = if is_small { 16.0 } else { 12.0 }
      await Window.wait_for(["resize"])
    }
  }

  <svg
    class="scene"
    viewBox="0 0 {width} {height}"
    preserveAspectRatio="xMidYMax meet"
    role="img"
    aria-label="Side view of the telescope"
  >
    <Dome/>
    if rig.hooked_part() is some(part) {
      <Hoist hook={@layout.center(part, rig.tilt)}/>
    } else {
      <Hoist hook={Point { x: 56.0, y: beam + 50.0 }}/>
    }
    <g class="tube" transform="{pivot.translation()} rotate({-degrees(rig.tilt)})">
      // A red ghost shows which way an overloaded tube would swing, which may be either.
      for at, torque in [min(@force.low, 0), max(@force.high, 0)] key at {
        if not exceeds(torque, @limit) { continue }
        <g class="swing" class.nose-down={torque > 0}>
          <TubeOutline tube={plan.setup.tube} layout={@layout}/>
        </g>
      }
      <TubeOutline tube={plan.setup.tube} layout={@layout}/>
    </g>
    <Mount rig={rig}/>
    for at, slide in @slides {
      label = @labels[rig.parts.size + at]
      <WeightOutline part={outlined(slide, rig)} label={label} tilt={rig.tilt} layout={@layout}/>
    }
    for at, part in rig.parts {
      <PartShape part={part} label={@labels[at]} tilt={rig.tilt} layout={@layout}/>
    }
    <g transform={pivot.translation()}>
      <Holders rig={rig} is_over={@is_over}/>
      <TorqueArrow force={@force} brake={plan.setup.limits.brake} is_over={@is_over}/>
    </g>
  </svg>
}

view Dome() {
  <g class="stars">
    for star in 0..90 {
      <circle
        cx={(star * star * 37 + star * 211) % 1200 - 280}
        cy={(star * star * 13 + star * 89) % 520 - 160}
        r={0.5 + F64(star % 4) * 0.25}
      />
    }
  </g>
  <path class="dome" d="M-60 {floor} V300 A380 330 0 0 1 700 300 V{floor} Z"/>
  for rib in [130, 270] {
    <path class="rib" d="M{320 - rib} 300 A{rib} 330 0 0 1 {320 + rib} 300"/>
  }
  <path class="rib" d="M-60 300 H700"/>
  <rect class="floor" x="-2000" y={floor} width="5000" height="40"/>
  <path
    class="gantry"
    d="M8 {floor} V{beam} H{width - 8.0} V{floor} M8 {beam + 30.0} l30 -30 M{width - 8.0} {beam + 30.0} l-30 -30"
  />
}

view Hoist(hook: Point) {
  <g class="hoist">
    <line x1={hook.x} y1={beam} x2={hook.x} y2={hook.y}/>
    <path d="M0 0 v5 a6 6 0 1 1 -6 6" transform={hook.translation()}/>
    <rect x={hook.x - 15.0} y={beam - 7.0} width="30" height="18" rx="4"/>
  </g>
}

// A mirror cell and a center section, with an open truss out to the top ring.
view TubeOutline(tube: Tube, layout: Layout) {
  live nose = layout.pixels(tube.nose)
  live tail = layout.pixels(tube.tail)
  live half = layout.pixels(tube.diameter) / 2.0

  collar = @nose * 0.25
  ring = @nose * 0.92

  <path class="starlight" d="M{@nose} {-@half} h900 v{@half * 2.0} h-900 Z"/>
  <path class="truss" d="M{collar} {-@half} H{ring} L{collar} 0 L{ring} {@half} H{collar}"/>
  <rect class="barrel" x={-@tail} y={-@half} width={@tail + collar} height={@half * 2.0} rx="4"/>
  <rect
    class="ring"
    x={-@tail - 4.0}
    y={-@half - 3.0}
    width="12"
    height={@half * 2.0 + 6.0}
    rx="3"
  />
  <rect
    class="ring"
    x={ring}
    y={-@half - 3.0}
    width={@nose - ring}
    height={@half * 2.0 + 6.0}
    rx="3"
  />
}

view Mount(rig: Rig) {
  <g transform={pivot.translation()}>
    <path class="pier" d="M-14 0 L-86 {floor - pivot.y} H86 L14 0 Z"/>
    <g class="wheel" transform="rotate({-degrees(rig.tilt)})">
      <circle r="40"/>
      <circle class="teeth" r="41"/>
      <path d="M-34 0 H34 M0 -34 V34"/>
    </g>
  </g>
}

// An outline shows where a counterweight would have to be to balance the tube as it is now.
view WeightOutline(part: Part, label: Label?, tilt: Tilt, layout: Layout) {
  side = layout.side(part)

  <g class="weight-outline" transform={layout.center(part, tilt).translation()}>
    <rect
      x={-side / 2.0}
      y={-side / 2.0}
      width={side}
      height={side}
      rx="3"
      transform="rotate({-degrees(tilt)})"
    />
    <Words label={label}/>
  </g>
}

fn outlined(slide: Slide, rig: Rig) -> Part {
  part = rig.parts.first_where(part => part.id == slide.part) else panic("the weight is missing")
  part.slid_to(slide.to)
}

view PartShape(part: Part, label: Label?, tilt: Tilt, layout: Layout) {
  live side = layout.side(part)

  if travel(part) is [low, high] {
    (from, to) = (layout.on_tube(low, tilt), layout.on_tube(high, tilt))
    <line class="rail" x1={from.x} y1={from.y} x2={to.x} y2={to.y}/>
  }
  <g class="part" data-part={part.id} transform={layout.center(part, tilt).translation()}>
    <g transform="rotate({-lean(part, tilt)})">
      match part.role {
        :structure => {
          <circle class="mass-center" r="7"/>
          <path d="M0 0 H7 A7 7 0 0 1 0 7 Z M0 0 H-7 A7 7 0 0 1 0 -7 Z"/>
        }
        :instrument => <g
          class="instrument paint-{part.id.floor_mod(3)}"
          transform="scale({@side / 52.0})"
        >
          <rect x="-26" y="-26" width="52" height="52" rx="6"/>
          <path d="M-16 -15 v30 M-8 -15 v30 M0 -15 v30 M18 -26 v52"/>
        </g>
        :counterweight(_) => <g class="weight" transform="scale({@side / 28.0})">
          <rect x="-16" y="-12" width="32" height="26" rx="3"/>
          <path d="M-8 -12 v26 M0 -12 v26 M8 -12 v26"/>
        </g>
      }
    </g>
    <Words label={label}/>
  </g>
}

view Words(label: Label?) {
  if label is some(shown) {
    <text text-anchor={shown.anchor.name} font-size={shown.size} x={shown.x} y={shown.y}>
      {shown.words}
    </text>
  }
}

// A counterweight's name is kept off its rail if it can be. A fixed structure isn't named.
fn name_places(plan: Plan, part: Part, tilt: Tilt, layout: Layout, size: F64) -> List<Label> {
  if part.role == :structure { return [] }
  clearance = layout.side(part) * 0.6 + 7.0
  (name, origin) = (words.part_name(plan, part.id), layout.center(part, tilt))
  above = Label { words: name, size, origin, x: 0.0, y: -clearance }
  below = Label { ..above, y: clearance + 8.0 }
  right = Label { ..above, x: clearance, y: -2.0, anchor: :start }
  left = Label { ..right, x: -clearance, anchor: :end }
  match (part.rail()?.direction, part.place) {
    (some(:along), :on_telescope) => [above, below, right, left]
    (some(:across), :on_telescope) => [right, left, above, below]
    else => [below, above, left, right]
  }
}

// The figure is left out if the outline is too near its weight to be told from it.
fn figure_places(slide: Slide, rig: Rig, layout: Layout, size: F64) -> List<Label> {
  if layout.pixels(slide.to - slide.from).abs() <= 40.0 { return [] }
  part = outlined(slide, rig)
  clearance = layout.side(part) * 0.6 + 7.0
  above = Label {
    words: figures.offset(slide.to),
    size,
    origin: layout.center(part, rig.tilt),
    x: 0.0,
    y: -clearance,
    anchor: if slide.to > slide.from { :start } else { :end },
  }

  [above, Label { ..above, y: clearance + 8.0 }]
}
