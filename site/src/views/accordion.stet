// The picture of the instrument, which is dragged to work the bellows.
import ../rules/bellows { end_of_travel, travel }
import ../rules/tuning { Button }
import ../state/input
import ../state/player
import ../state/settings
import ./pleats { Shape, face_count, x_of }

const picture_width = 900.0
const rail_y = 266.0

fn pointer_place(event: PointerEvent) -> Int {
  pleats.air_in(event.x * picture_width / event.width)
}

pub view Accordion() {
  live shape = Shape.at(player.motion.to)
  live direction = player.motion.direction()

  <svg
    id="accordion"
    viewBox="0 0 {picture_width} 284"
    role="img"
    aria-label="The accordion. Drag left to push its bellows, and right to pull them."
    class.push={@direction == :push}
    class.pull={@direction == :pull}
    class.held={input.drag is not none}
    on.pointerdown={input.grab(event, pointer_place(event), player.motion.to)}
    on.pointermove={input.move_hand(event, pointer_place(event))}
    on.pointerup={input.pointer_up(event)}
    on.pointercancel={input.pointer_up(event)}
  >
    <Materials/>
    <Rail/>
    <Pleats shape={@shape}/>
    <g transform="translate({pleats.left} {pleats.middle})"><TrebleEnd/></g>
    <g id="bass-end" transform={@shape.end_placement()}><Strap/><BassEnd/></g>
  </svg>
}

view Materials() {
  <defs>
    <linearGradient id="lacquer" x1="0" y1="0" x2="1" y2="0.7">
      <stop offset="0" stop-color="#7c1518"/>
      <stop offset="0.35" stop-color="#c8392f"/>
      <stop offset="0.55" stop-color="#9d1f20"/>
      <stop offset="1" stop-color="#590e14"/>
    </linearGradient>
    <pattern id="fretwork" width="16" height="16" patternUnits="userSpaceOnUse">
      <rect width="16" height="16" fill="#24090b"/>
      <path class="inlay" d="M 8 0 Q 8 8 16 8 Q 8 8 8 16 Q 8 8 0 8 Q 8 8 8 0"/>
    </pattern>
  </defs>
}

view Pleats(shape: Shape) {
  for face in 0..face_count {
    <g class.shaded={face % 2 == 1}>
      <polygon class="cloth" points={shape.band(face, -1.0, 1.0)}/>
      <polygon class="corner" points={shape.band(face, -1.0, -0.86)}/>
      <polygon class="corner" points={shape.band(face, 0.86, 1.0)}/>
    </g>
  }

  // The tape on the ridges is colored so that a diamond spreads out as the bellows open.
  for ridge in 1..face_count by 2 {
    <polyline class="tape" points={shape.crease(ridge, 0.86)}/>
    <polyline
      class="tape diamond"
      points={shape.crease(ridge, F64(min(ridge, face_count - ridge)) / 18.0)}
    />
  }
}

view TrebleEnd() {
  <rect class="keyboard" x="-128" y="-100" width="70" height="200" rx="16"/>
  <Case x={-74.0}/>
  for button in settings.box.filter(button => button.row != :bass) key button.cap() {
    is_outer = button.row == :outer
    <Stud
      button={button}
      x={if is_outer { -110 } else { -91 }}
      y={17 * button.place - (if is_outer { 85 } else { 77 })}
    />
  }
}

view BassEnd() {
  <Case x={0.0}/>
  <rect class="keyboard" x="23" y="-50" width="28" height="100" rx="14"/>

  basses = settings.box.filter(button => button.row == :bass)

  for button in basses key button.place {
    <Stud button={button} x={37} y={22 * button.place - 11 * (basses.size - 1)}/>
  }
}

view Case(x: F64) {
  <g transform="translate({x + 37.0} 0)">
    <rect class="case" fill="url(#lacquer)" x="-37" y="-106" width="74" height="212" rx="10"/>
    <rect class="inlay" x="-30" y="-99" width="60" height="198" rx="6"/>
    <rect class="grille" fill="url(#fretwork)" x="-20" y="-84" width="40" height="168" rx="20"/>
  </g>
}

view Stud(button: Button, x: Int, y: Int) {
  <circle class="stud" class.down={player.is_down(:button(button.cap()))} cx={x} cy={y} r="6.5"/>
}

// The strap stretches toward the hand, which shows how hard it's pushing or pulling.
view Strap() {
  live stretch = input.drag.map(drag => pleats.width_of(drag.hand - player.motion.to)) else 0.0
  live x = 112.0 + (@stretch * 0.5).clamp(-24.0, 40.0)

  <path class="strap" d="M 70 -78 Q {@x} -60 {@x} 0 Q {@x} 60 70 78"/>
  <g transform="translate({@x} 0)">
    <circle class="handle" r="17"/>
    <path class="handle-arrows" d="M -9 0 H 9 M -4 -5 L -9 0 L -4 5 M 4 -5 L 9 0 L 4 5"/>
  </g>
}

// A ruler along the travel. Its colored part is the air that's left in the current direction.
view Rail() {
  live x = x_of(player.motion.to)

  <g transform="translate(0 {rail_y})">
    <text class="rail-end" text-anchor="end" x={x_of(0) - 14.0} y="4">"shut"</text>
    <text class="rail-end" x={x_of(travel) + 14.0} y="4">"open"</text>
    <line class="rail" x1={x_of(0)} x2={x_of(travel)}/>
    if player.motion.direction() is some(direction) {
      <line class="rail air-left" x1={@x} x2={x_of(end_of_travel(direction))}/>
    }
    if player.cue is some(cue) and cue.is_breath {
      <path class="mark" d="M {x_of(cue.move.start)} 4 l -7 13 h 14 z"/>
    }
    <circle class="bead" cx={@x} r="6"/>
  </g>
}
