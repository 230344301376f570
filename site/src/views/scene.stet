// The side view of the telescope at one moment.
import ../figures
import ../rules/balance { suggest }
import ../rules/part { Part }
import ../rules/plan { Plan, Tube }
import ../rules/rig { Rig }
import ../rules/units { Tilt, exceeds }
import ../rules/worst { force_on }
import ../words
import ./forces { Holders, TorqueArrow }
import ./layout { Layout, Point, beam, degrees, floor, height, lean, pivot, travel, width }

pub view Scene(plan: Plan, rig: Rig) {
  live layout = Layout(plan)
  live force = force_on(plan, rig)
  live limit = plan.setup.limits.for_holder(rig.holder)
  live is_over = exceeds(@force.worst(), @limit)

  <svg
    class="scene"
    viewBox="0 0 {width} {height}"
    preserveAspectRatio="xMidYMax meet"
    role="img"
    aria-label="Side view of the telescope"
  >
    <Dome/>
    if rig.hooked_part() is some(part) {
      <Hoist hook={@layout.center(part, rig.tilt)}/>
    } else {
      <Hoist hook={Point { x: 56.0, y: beam + 50.0 }}/>
    }
    <g class="tube" transform="{pivot.translation()} rotate({-degrees(rig.tilt)})">
      // A red ghost shows which way an overloaded tube would swing, which may be either.
      for at, torque in [min(@force.low, 0), max(@force.high, 0)] key at {
        if not exceeds(torque, @limit) { continue }
        <g class="swing" class.nose-down={torque > 0}>
          <TubeOutline tube={plan.setup.tube} layout={@layout}/>
        </g>
      }
      <TubeOutline tube={plan.setup.tube} layout={@layout}/>
    </g>
    <Mount rig={rig}/>
    <BalanceMarks rig={rig} layout={@layout}/>
    for part in rig.parts {
      <PartShape
        part={part}
        name={words.part_name(plan, part.id)}
        tilt={rig.tilt}
        layout={@layout}
      />
    }
    <g transform={pivot.translation()}>
      <Holders rig={rig} is_over={@is_over}/>
      <TorqueArrow force={@force} brake={plan.setup.limits.brake} is_over={@is_over}/>
    </g>
  </svg>
}

view Dome() {
  <g class="stars">
    for star in 0..90 {
      <circle
        cx={(star * star * 37 + star * 211) % 1200 - 280}
        cy={(star * star * 13 + star * 89) % 520 - 160}
        r={0.5 + F64(star % 4) * 0.25}
      />
    }
  </g>
  <path class="dome" d="M-60 {floor} V300 A380 330 0 0 1 700 300 V{floor} Z"/>
  for rib in [130, 270] {
    <path class="rib" d="M{320 - rib} 300 A{rib} 330 0 0 1 {320 + rib} 300"/>
  }
  <path class="rib" d="M-60 300 H700"/>
  <rect class="floor" x="-2000" y={floor} width="5000" height="40"/>
  <path
    class="gantry"
    d="M8 {floor} V{beam} H{width - 8.0} V{floor} M8 {beam + 30.0} l30 -30 M{width - 8.0} {beam + 30.0} l-30 -30"
  />
}

view Hoist(hook: Point) {
  <g class="hoist">
    <line x1={hook.x} y1={beam} x2={hook.x} y2={hook.y}/>
    <path d="M0 0 v5 a6 6 0 1 1 -6 6" transform={hook.translation()}/>
    <rect x={hook.x - 15.0} y={beam - 7.0} width="30" height="18" rx="4"/>
  </g>
}

// A mirror cell and a center section, with an open truss out to the top ring.
view TubeOutline(tube: Tube, layout: Layout) {
  live nose = layout.pixels(tube.nose)
  live tail = layout.pixels(tube.tail)
  live half = layout.pixels(tube.diameter) / 2.0

  collar = @nose * 0.25
  ring = @nose * 0.92

  <path class="starlight" d="M{@nose} {-@half} h900 v{@half * 2.0} h-900 Z"/>
  <path class="truss" d="M{collar} {-@half} H{ring} L{collar} 0 L{ring} {@half} H{collar}"/>
  <rect class="barrel" x={-@tail} y={-@half} width={@tail + collar} height={@half * 2.0} rx="4"/>
  <rect
    class="ring"
    x={-@tail - 4.0}
    y={-@half - 3.0}
    width="12"
    height={@half * 2.0 + 6.0}
    rx="3"
  />
  <rect
    class="ring"
    x={ring}
    y={-@half - 3.0}
    width={@nose - ring}
    height={@half * 2.0 + 6.0}
    rx="3"
  />
}

view Mount(rig: Rig) {
  <g transform={pivot.translation()}>
    <path class="pier" d="M-14 0 L-86 {floor - pivot.y} H86 L14 0 Z"/>
    <g class="wheel" transform="rotate({-degrees(rig.tilt)})">
      <circle r="40"/>
      <circle class="teeth" r="41"/>
      <path d="M-34 0 H34 M0 -34 V34"/>
    </g>
  </g>
}

// Outlines show where the counterweights would have to be to balance the tube as it is now.
view BalanceMarks(rig: Rig, layout: Layout) {
  for slide in suggest(rig.parts, rig.tilt, :every_tilt) {
    part = rig.parts.first_where(part => part.id == slide.part) else continue
    side = layout.side(part)
    <g
      class="balance-mark"
      transform={layout.center(part.slid_to(slide.to), rig.tilt).translation()}
    >
      <rect
        x={-side / 2.0}
        y={-side / 2.0}
        width={side}
        height={side}
        rx="3"
        transform="rotate({-degrees(rig.tilt)})"
      />

      // The figure is left out where it would run into the weight's name.
      if layout.pixels(slide.to - slide.from).abs() > 40.0 {
        <text class.ahead={slide.to > slide.from} y={-side * 0.6 - 7.0}>
          {figures.offset(slide.to)}
        </text>
      }
    </g>
  }
}

view PartShape(part: Part, name: Str, tilt: Tilt, layout: Layout) {
  live side = layout.side(part)

  if travel(part) is [low, high] {
    (from, to) = (layout.on_tube(low, tilt), layout.on_tube(high, tilt))
    <line class="rail" x1={from.x} y1={from.y} x2={to.x} y2={to.y}/>
  }
  <g class="part" data-part={part.id} transform={layout.center(part, tilt).translation()}>
    <g transform="rotate({-lean(part, tilt)})">
      match part.role {
        :structure => {
          <circle class="mass-mark" r="7"/>
          <path d="M0 0 H7 A7 7 0 0 1 0 7 Z M0 0 H-7 A7 7 0 0 1 0 -7 Z"/>
        }
        :instrument => <g
          class="instrument paint-{part.id.floor_mod(3)}"
          transform="scale({@side / 52.0})"
        >
          <rect x="-26" y="-26" width="52" height="52" rx="6"/>
          <path d="M-16 -15 v30 M-8 -15 v30 M0 -15 v30 M18 -26 v52"/>
        </g>
        :counterweight(_) => <g class="weight" transform="scale({@side / 28.0})">
          <rect x="-16" y="-12" width="32" height="26" rx="3"/>
          <path d="M-8 -12 v26 M0 -12 v26 M8 -12 v26"/>
        </g>
      }
    </g>
    if part.role != :structure {
      <PartName part={part} name={name} clearance={@side * 0.6 + 7.0}/>
    }
  </g>
}

// A counterweight's name is kept off its rail.
view PartName(part: Part, name: Str, clearance: F64) {
  match (part.rail()?.direction, part.place) {
    (some(:along), :on_telescope) => <text y={-clearance}>{name}</text>
    (some(:across), :on_telescope) => <text class="ahead" x={clearance} y="-2">{name}</text>
    else => <text y={clearance + 8.0}>{name}</text>
  }
}
