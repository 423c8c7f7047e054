// A fingering from left to right. A line shows how far open the bellows are, and below it are the
// direction, the keys and the notes.
import ../rules/bellows { Position, percent_open }
import ../rules/move { Move }

pub view Chart(moves: [Move]) {
  <div class="chart">
    <div class="axis" aria-hidden="true"><span>"open"</span><span>"shut"</span></div>
    <ol id="moves" aria-label="The fingering">
      for i, move in moves key i {
        <li class.bar={move.chord.starts_bar}>
          if move.breath() is not none {
            <Breath move={move}/>
          } else if move.chord.pause > 0 {
            <span class="step rest"><Slope from={move.start} to={move.start}/></span>
          }
          <Notes move={move}/>
        </li>
      }
    </ol>
  </div>
}

view Breath(move: Move) {
  direction = move.breath() else return

  <span class="step valve">
    <Slope from={move.before} to={move.start}/>
    <b>"Air {direction.arrow}"</b>
    <span class="caps"><kbd>"Space"</kbd></span>
    <small>"to {percent_open(move.start)}%"</small>
  </span>
}

view Notes(move: Move) {
  direction = move.grip.direction

  <span
    class="step {direction.name}"
    style.min-width="{min(34 + move.chord.milliseconds / 30, 160)}px"
  >
    <Slope from={move.start} to={move.end}/>
    <b>{direction.title}</b>
    <span class="caps">
      for button in move.grip.buttons key button.cap() { <kbd>{button.cap()}</kbd> }
    </span>
    <small>{move.chord.notes.map(note => note.name()).join(" ")}</small>
  </span>
}

view Slope(from: Position, to: Position) {
  live line = "0,{100 - percent_open(from)} 100,{100 - percent_open(to)}"

  <svg viewBox="0 0 100 100" preserveAspectRatio="none" aria-hidden="true">
    <polygon points="{@line} 100,100 0,100"/>
    <polyline points={@line}/>
  </svg>
}
