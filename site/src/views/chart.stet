// A fingering from left to right. A line shows how far open the bellows are, and below it are the
// direction, the keys and the notes.
import icons { Icon }
import page
import widgets/menus
import ../rules/bellows { Breath, Position, percent_open }
import ../rules/cue { Cue }
import ../rules/move { Move }
import ../rules/shown { ShownMove, breaths }
import ../rules/sight { Sight, ring }
import ../rules/widths { breath_width, notes_width, silence_width, width_of }
import ./ways { Ways }

// Every move ahead shifts a little with each note of a practice, so the far ones aren't drawn.
const moves_drawn_ahead = 40

pub view Chart(moves: [ShownMove], cue: Cue?, percent_played: Int, on.practice: Size) {
  var is_gliding = false
  live reached = cue?.index
  live lit_sight = if cue is some(lit) { Sight.of(moves, lit) } else { none }
  live drawn_count =
    @reached.map(index => min(index + moves_drawn_ahead, moves.size)) else moves.size

  // This scrolls only the chart. scroll_into_view would also move the page, under someone's
  // fingers.
  task scroll_to_the_light {
    restart on @lit_sight

    (some(wanted), some(index)) = (@lit_sight, @reached) else return
    loop {
      await next_draw()
      chart = page.rect("#moves") else return
      lit = page.rect("#move-{index}") else return

      // A glide can take longer than a short note, so the chart jumps to one that's out of sight.
      @is_gliding = chart.x <= lit.x and lit.x + lit.width <= chart.x + chart.width
      await next_draw()
      width = chart.width.floor().to_int() else return
      Window.scroll("moves", wanted.scroll(width), 0)
      await Window.wait_for(["resize"])
    }
  }

  <div class="chart" style.--lit-ring="{ring}px">
    <div class="axis" aria-hidden="true"><span>"open"</span><span>"shut"</span></div>
    <ol id="moves" class.gliding={@is_gliding} aria-label="The fingering">
      for i, shown in moves[..@drawn_count] key i {
        move = shown.move
        <li id="move-{i}" class.bar={move.chord.starts_bar} class.played={i < (@reached else 0)}>
          if shown.breath is some(breath) {
            <Air breath={breath} is_lit={@reached == i and cue?.is_breath == true}/>
          } else if move.chord.pause > 0 {
            <span class="step rest" style.width="{silence_width(shown)}px">
              <Slope from={move.start} to={move.start}/>
            </span>
          }
          <Notes
            index={i}
            move={move}
            is_lit={@reached == i and cue?.is_breath == false}
            on.practice={on.practice(i)}
          >
            <span class="progress" style.width="{percent_played}%"></span>
          </Notes>
          if move.chord.slur == :begins { <Slur moves={slur_from(moves[i..])}/> }
        </li>
      }
    </ol>
  </div>
}

fn slur_from(moves: [ShownMove]) -> [ShownMove] {
  later = moves[1..].find_where(shown => shown.move.chord.slur != :continues) else moves.size - 1
  moves[..later + 1]
}

// It's drawn from its first move, and leaves out the silence before that.
view Slur(moves: [ShownMove]) {
  live is_broken = breaths(moves[1..]) > 0
  live width = width_of(moves) - silence_width(moves[0])
  live remark = if @is_broken { ", with a breath in it" } else { "" }

  <span
    class="slur"
    class.broken={@is_broken}
    role="img"
    aria-label="Slur over {moves.size.with_noun("note", "notes")}{@remark}"
    style.left="{silence_width(moves[0])}px"
    style.width="{@width}px"
  ></span>
}

view Air(breath: Breath, is_lit: Bool) {
  <span class="step valve" style.width="{breath_width}px" aria-current={is_lit}>
    <Slope from={breath.from} to={breath.to}/>
    <b>"Air {breath.direction().arrow}"</b>
    <span class="caps"><kbd>"Space"</kbd></span>
    <small>"to {percent_open(breath.to)}%"</small>
  </span>
}

// The children are drawn only while the chord is lit.
view Notes(index: Size, move: Move, is_lit: Bool, children: view(), on.practice) {
  direction = move.grip.direction

  <menus.Popover
    popup_label="How to play {move.chord.name()}"
    title="Choose its fingering, or practice from here"
    class="plain step {direction.name}"
    class.keyed={move.chord.pin?.keys.is_empty() == false}
    aria-current={is_lit}
    style.width="{notes_width(move)}px"
  >
    view label() {
      <Slope from={move.start} to={move.end}/>
      <b>{direction.title}</b>
      <span class="caps">
        for button in move.grip.buttons key button.cap() { <kbd>{button.cap()}</kbd> }
      </span>
      <small>{move.chord.notes.map(note => note.name()).join(" ")}</small>
      if move.chord.pin is not none {
        <span class="pinned" role="img" aria-label="pinned"><Icon name={icons.pin}/></span>
      }
      if is_lit { children() }
    }
    <Ways index={index} chord={move.chord} on.practice={on.practice()}/>
  </menus.Popover>
}

view Slope(from: Position, to: Position) {
  live line = "0,{100 - percent_open(from)} 100,{100 - percent_open(to)}"

  <svg viewBox="0 0 100 100" preserveAspectRatio="none" aria-hidden="true">
    <polygon points="{@line} 100,100 0,100"/>
    <polyline points={@line}/>
  </svg>
}
