// The elevation of the beam. Places along it are percentages of the drawing's width and everything
// else is in pixels, so it fits any screen without being measured, and its symbols keep their size.
import ../engine/beam { Beam, Joint, Mm }
import ../engine/stability { Mechanism }
import ../language/distances { distance }
import ../sheet/plot { percent, room_at }

// The top of the beam, in pixels from the top of the drawing.
pub const deck = 96.0
const depth = 9.0

// What's in it is drawn about the point x on top of the beam.
pub view At(beam: Beam, x: Mm, children: view(), ...svg) {
  <svg x="{percent(beam, x)}%" y={deck} overflow="visible" ...>children()</svg>
}

pub view Sketch(beam: Beam, children: view(), ...svg) {
  <svg class="sketch" role="img" aria-label="Sketch of the beam" ...>
    <line class="road" x1="-50%" x2="150%" y1={deck} y2={deck}/>
    <rect class="beam" y={deck} width="100%" height={depth}/>
    for i, span in beam.spans() key i {
      <line
        class="dimension"
        x1="{percent(beam, span.from)}%"
        x2="{percent(beam, span.to)}%"
        y1={deck + 46.0}
        y2={deck + 46.0}
      />
      <At beam={beam} x={span.middle()}>
        <text class="span-length" y="41" style.--room={percent(beam, span.length())}>
          {distance(span.length())}
        </text>
      </At>
    }
    for joint in beam.joints key joint.x {
      <At beam={beam} x={joint.x}>
        <JointSymbol joint={joint} letter_shift={shift_for(beam, joint.x)}/>
      </At>
    }
    children()
  </svg>
}

view JointSymbol(joint: Joint, letter_shift: F64) {
  <g class="support" transform="translate(0 {depth})">
    match joint.support {
      :free => {}
      :pin => <path class="pin" d="M0 0 L-9 16 H9 Z"/>
      :roller => <path
        class="roller"
        d="M0 0 L-8 10 H8 Z M-7 13 a3 3 0 1 0 6 0 a3 3 0 1 0 -6 0 M1 13 a3 3 0 1 0 6 0 a3 3 0 1 0 -6 0"
      />
      :fixed => <path class="fixed" d="M-6 -17 H6 V16 H-6 Z"/>
      :spring(_) => <path class="spring" d="M0 0 V2 L6 4 L-6 7 L6 10 L-6 13 L0 15 V16"/>
    }
    if joint.is_supported() {
      <path class="ground" d="M-13 16 H13 M-8 16 l-4 5 M-2 16 l-4 5 M4 16 l-4 5 M10 16 l-4 5"/>
    }
  </g>
  if joint.is_hinge { <circle class="hinge" cy={depth / 2.0} r="5.5"/> }
  if joint.name is some(name) {
    <circle class="grid-mark" cx={letter_shift} cy="46" r="9"/>
    <text class="joint-name" x={letter_shift} y="50">{name}</text>
  }
}

// The letter at the tip of a very short overhang moves outward, to clear its neighbour's.
fn shift_for(beam: Beam, x: Mm) -> F64 {
  ends = beam.spans().flat_map(span => [span.from, span.to])
  if room_at(beam, x, ends) > 3.0 { return 0.0 }
  if x == 0 { -16.0 } else if x == beam.length() { 16.0 } else { 0.0 }
}

// The way that an unsupported beam would go.
pub view Movement(beam: Beam, mechanism: Mechanism) {
  drops = mechanism.shape(beam)
  furthest = drops.max_by(drop => drop.abs().ordered_bits()) else return

  for i in 1..drops.size {
    if drops[i - 1] == 0.0 and drops[i] == 0.0 { continue }
    <line
      class="movement"
      x1="{percent(beam, beam.joints[i - 1].x)}%"
      x2="{percent(beam, beam.joints[i].x)}%"
      y1={deck + depth / 2.0 + 28.0 * drops[i - 1] / furthest}
      y2={deck + depth / 2.0 + 28.0 * drops[i] / furthest}
    />
  }
}
