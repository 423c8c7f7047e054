// What can be done with the note that's selected on the chart.
import icons { Icon }
import widgets/menus
import ../rules/grip { grips_for }
import ../rules/tune { Chord }
import ../state/pins
import ../state/player
import ../state/settings

pub view Ways(index: Size, chord: Chord, on.practice) {
  <div class="selection">
    <h3>{chord.pinned_name()}</h3>
    <div class="ways" role="group" aria-label="Ways to play it">
      for grip in grips_for(settings.box, chord.pitches()) key grip.pin().typed() {
        <button
          class={grip.direction.name}
          aria-pressed={chord.pin == grip.pin()}
          on.click={pins.set_pin(index, grip.pin())}
        >
          "{grip.direction.title} {grip.caps()}"
        </button>
      }
      <button aria-pressed={chord.pin is none} on.click={pins.set_pin(index, none)}>
        "Let the coach choose"
      </button>
    </div>
    <button
      class="ghost"
      on.click={
        menus.close_popover()
        pins.finger_matching_bars(player.moves(), index)
      }
    >
      <Icon name={icons.repeat}/>"Finger matching bars like this"
    </button>
    <button
      class="ghost"
      on.click={
        menus.close_popover()
        on.practice()
      }
    >
      <Icon name={icons.lightbulb}/>"Practice from here"
    </button>
  </div>
}
