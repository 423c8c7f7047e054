// One line that says what to do next.
import ../rules/bellows { Hands, Motion, percent_open, travel }
import ../rules/cue { Cue }
import ../state/player
import ../state/speaker

// Why nothing is sounding, though someone is trying.
table Snag  | advice: Str {
  still     | "Still bellows make no sound. Drag them, or hold ← or →."
  airtight  | "The bellows are airtight. Hold a button or the air valve, and they'll move."
  shut      | "Out of air! Pull, with a note or with the air valve."
  wide_open | "Out of travel! Push, with a note or with the air valve."
}

fn snag_of(hands: Hands, motion: Motion) -> Snag? {
  if motion.direction() is not none { return none }
  is_open = hands.is_valve_open or not hands.buttons.is_empty()
  if hands.arm.pressure == 0 {
    return if is_open { :still } else { none }
  }

  if not is_open { return :airtight }
  if motion.to == 0 { :shut } else if motion.to == travel { :wide_open } else { none }
}

pub view Advice() {
  var lasting_snag: Snag? = none
  live snag = snag_of(player.hands, player.motion)

  // Ordinary playing is full of brief snags, which aren't worth a word.
  task notice_snag {
    restart on @snag

    @lasting_snag = none
    await sleep(400ms)
    @lasting_snag = @snag
  }

  <p
    id="advice"
    role="status"
    aria-live={if player.mode is :listening(_) { "off" } else { "polite" }}
  >
    if speaker.needs_a_tap {
      <strong>"No sound yet. Lift your fingers and tap once to start it."</strong>
    } else if player.cue is some(cue) {
      <Instruction cue={cue}/>
    } else if @lasting_snag is some(lasting) {
      {lasting.advice}
    } else if player.mode is :practicing(_) {
      <strong>"That's the whole tune. Well played!"</strong>
    } else {
      "Hold a key and drag the bellows: left to "
      <b class="push">"push"</b>
      " its top note, right to "
      <b class="pull">"pull"</b>" its bottom note."
    }
  </p>
}

view Instruction(cue: Cue) {
  direction = cue.direction()

  if cue.is_breath {
    "Breathe: hold "<b class="valve">"Space"</b>" and "
    <b class="valve">"{direction.name} {direction.arrow}"</b>
    " to the mark at {percent_open(cue.move.start)}%"
  } else if not player.held_over.is_empty() {
    "Let go of "<b>{player.held_over.map(button => button.cap()).join(" ")}</b>
    " and play it again, with "<b>{cue.move.grip.caps()}</b>" and "
    <b class={direction.name}>"{direction.name} {direction.arrow}"</b>
  } else {
    "Hold "<b>{cue.move.grip.caps()}</b>" and "
    <b class={direction.name}>"{direction.name} {direction.arrow}"</b>
    " for {cue.move.chord.name()}"
  }
}
