// What's drawn on the sketch for one loading: its loads, its lane load and its vehicle.
import ../engine/beam { Beam }
import ../engine/cases { Placement, Vehicle }
import ../engine/lengths { Lengths }
import ../engine/loads { Load }
import ../sheet/driving { Route }
import ../sheet/loading { Strip, forces_of, settlements_of, strips_of }
import ../sheet/plot { percent, room_at }
import ../sheet/wording { plain }
import ./sketch { At, deck }

// Uniform loads are drawn well above the beam, to leave the vehicle room to pass under them.
const strip_base = 32.0

pub view Loads(beam: Beam, loads: [Load]) {
  strips = strips_of(loads)
  heaviest = strips.max_by(strip => strip.intensity.abs().ordered_bits())?.intensity.abs() else 0.0

  <defs>
    <pattern id="down" width="14" height="32" patternUnits="userSpaceOnUse">
      <path class="hatch" d="M7 0 V32 m-3 -5 l3 5 l3 -5"/>
    </pattern>
    <pattern id="up" width="14" height="32" patternUnits="userSpaceOnUse">
      <path class="hatch" d="M7 32 V25 m-3 5 l3 -5 l3 5"/>
    </pattern>
  </defs>
  for i, strip in strips key i {
    <StripLoad
      beam={beam}
      strip={strip}
      room={room_at(beam, strip.over.middle(), strips.map(it => it.over.middle()))}
      height={7.0 + 9.0 * strip.intensity.abs() / heaviest}
    />
  }

  forces = forces_of(loads)

  for x, force in forces {
    <At beam={beam} x={x} class="point-load">
      <path
        d={if force < 0.0 { "M0 -1 V-42 m-4 8 l4 -8 l4 8" } else { "M0 -42 V-1 m-4 -8 l4 8 l4 -8" }}
      />
      <text y="-47" style.--room={room_at(beam, x, forces.keys())}>"{plain(force)} kN"</text>
    </At>
  }
  for x, drop in settlements_of(loads) {
    <At beam={beam} x={x} class="settlement"><text y="-12">"settles {plain(drop)} mm"</text></At>
  }
}

view StripLoad(beam: Beam, strip: Strip, room: F64, height: F64) {
  <svg
    class="strip"
    x="{percent(beam, strip.over.from)}%"
    width="{percent(beam, strip.over.length())}%"
    overflow="visible"
  >
    <rect
      y={strip_base - height}
      width="100%"
      height={height}
      fill={if strip.intensity < 0.0 { "url(#up)" } else { "url(#down)" }}
    />
    <text style.--room={room} x="50%" y={strip_base - height - 4.0}>
      "{plain(strip.intensity)} kN/m"
    </text>
  </svg>
}

// A lane load has a row of its own, above the top of the usual drawing.
const lane_top = -12.0
const lane_height = 11.0

pub view LaneLoad(beam: Beam, intensity: F64, lengths: Lengths) {
  first = lengths.parts.first() else return

  // There's one label, since each length may be too short for its own. It runs towards the middle.
  is_on_right = first.from > beam.length() / 2

  <g class="lane">
    <pattern
      id="lane-down"
      y={lane_top}
      width="10"
      height={lane_height}
      patternUnits="userSpaceOnUse"
    >
      <path d="M5 0 V{lane_height} m-2.5 -4 l2.5 4 l2.5 -4"/>
    </pattern>
    for part in lengths.parts key part.from {
      <rect
        x="{percent(beam, part.from)}%"
        y={lane_top}
        width="{percent(beam, part.length())}%"
        height={lane_height}
        fill="url(#lane-down)"
      />
    }
    <text
      class.on-right={is_on_right}
      x="{percent(beam, if is_on_right { first.to } else { first.from })}%"
      y={lane_top - 4.0}
    >
      "lane {plain(intensity)} kN/m"
    </text>
  </g>
}

// The wheels are to scale, and the body is stretched between the first and the last.
pub view Lorry(beam: Beam, vehicle: Vehicle, placement: Placement) {
  rear = Route(beam, vehicle, placement.heading).rear(placement.front)
  facing = if placement.heading is :right { 1 } else { -1 }

  <g class="lorry">
    <rect
      class="body"
      x="{percent(beam, min(rear, placement.front))}%"
      y={deck - 33.0}
      width="{percent(beam, vehicle.length())}%"
      height="23"
    />
    <At beam={beam} x={rear}>
      <path class="body" transform="scale({facing} 1)" d="M1 -33 H-9 q-2 0 -2 2 V-10 H1 Z"/>
    </At>
    <At beam={beam} x={placement.front} class="cab">
      <g transform="scale({facing} 1)">
        <path class="gap" d="M-9 -34 H1 V-14 H-9 Z"/>
        <path class="body" d="M-6 -30 H6 q2 0 3 2 l5 9 V-8 H-6 Z"/>
        <path class="gap" d="M0 -27 H6 l4 8 H0 Z"/>
      </g>
    </At>
    for i, axle in vehicle.axles key i {
      x = placement.x_of(axle)
      <At beam={beam} x={x} class="wheel" class.off={x < 0 or x > beam.length()}>
        <circle cy="-6.5" r="6"/><circle class="gap" cy="-6.5" r="2"/>
      </At>
    }
  </g>
}
