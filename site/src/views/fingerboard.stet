// The buttons, laid out as they are on the computer's keyboard.
import ../rules/controls { Control }
import ../rules/note { pitch_name }
import ../rules/tuning { Button, Direction, Row }
import ../state/input
import ../state/player
import ../state/settings

pub view Fingerboard() {
  live direction = player.motion.direction()

  <div
    class="fingerboard"
    class.pushing={@direction == :push}
    class.pulling={@direction == :pull}
    class.push={player.cue?.direction() == :push}
    class.pull={player.cue?.direction() == :pull}
    role="group"
    aria-label="Buttons"
  >
    <div class="keys outer"><Buttons row={:outer}/></div>
    <div class="keys inner"><Buttons row={:inner}/></div>
    <div class="keys bass">
      <Buttons row={:bass}/>
      <Pad control={:valve} class="lever valve" aria-label="Air valve">
        "Air" <kbd>"Space"</kbd>
      </Pad>
      for way in Direction.all {
        <Pad control={:arm(way)} class="lever {way.name}" aria-label={way.title}>
          {way.title} <kbd>{way.arrow}</kbd>
        </Pad>
      }
    </div>
  </div>
}

view Buttons(row: Row) {
  for button in settings.box.filter(button => button.row == row) key button.place {
    <NoteButton button={button}/>
  }
}

view NoteButton(button: Button) {
  live push = pitch_name(button.push)
  live pull = pitch_name(button.pull)

  <Pad
    control={:button(button.cap())}
    class="note-button"
    aria-label="Key {button.cap()}: push {@push}, pull {@pull}"
  >
    <span class="on-push">{@push}</span>
    <kbd>{button.cap()}</kbd>
    <span class="on-pull">{@pull}</span>
  </Pad>
}

// The empty on.pointermove makes the pad hear a pointer that's lifted outside it.
view Pad(control: Control, children: view(), ...button) {
  <button
    type="button"
    class="plain pad"
    class.lit={player.is_lit(control)}
    aria-pressed={player.is_down(control)}
    on.pointerdown={input.pointer_down(control, event)}
    on.pointermove={}
    on.pointerup={input.pointer_up(event)}
    on.pointercancel={input.pointer_up(event)}
    on.click={input.click(control, event)}
    on.contextmenu.prevent={}
    ...
  >
    children()
  </button>
}
