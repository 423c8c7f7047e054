// Runs the synthesizer on the browser's audio thread, and tells it what the instrument is doing.
import browser
import sound
import widgets/toasts
import ../rules/synth { Synth }
import ./player

// Most tests answer no to this, which lets them run in the simulated browser.
pub port Audio {
  is_supported() -> Bool
}

pub data BrowserAudio {}

pub BrowserAudio is Audio {
  fn is_supported(self) -> Bool { window.supports("AudioContext") }
}

// Sound that has been allowed still takes a moment to start.
const time_to_start = 500ms

var audio: AudioContext? = none
var is_connected = false
var is_unavailable = false
var is_running = false
var has_missed_a_note = false

// The synthesizer is fetched when sound is first wanted, which can take a while.
pub live is_starting = @audio is not none and not @is_connected and not @is_unavailable

pub live needs_a_tap = @has_missed_a_note and not @is_unavailable

// The coach plays a repeated note with no change of air, so only this tells the two apart.
live recital_stroke: Int? = if player.mode is :listening(_) { player.cue?.index } else { none }

// A browser allows sound only after a click, a key press or the end of a touch, and a phone may
// suspend it later. So each of those calls this.
pub action wake() {
  overlap if running

  if not Audio.is_supported() {
    @is_unavailable = true
    return
  }

  match @audio {
    none => @audio = AudioContext()
    some(context) => if context.state != :running {
      await context.resume() catch _ {}
    }
  }
}

task follow_browser {
  run while @audio is not none

  context = @audio else return
  loop {
    @is_running = context.state == :running
    if @is_running { @has_missed_a_note = false }
    _ = await context.next_statechange()
  }
}

// This outlasts the note, since lifting the fingers may not be enough to start the sound.
task notice_a_missed_note {
  run while not @is_running

  await until not player.motion.sound.pitches.is_empty()
  if @audio is not none { await sleep(time_to_start) }
  @has_missed_a_note = true
}

task follow_player {
  run while @audio is not none

  context = @audio else return
  rate = F64(context.sample_rate)
  var (node, reeds) = await sound.keep(context, () => Synth(rate), Synth.fill) else {
    @is_unavailable = true
    return
  }

  node.connect(context.destination)
  @is_connected = true
  var stroke = @recital_stroke
  loop {
    (latest, is_new_stroke) = (copy player.motion.sound, @recital_stroke != stroke)
    stroke = @recital_stroke

    // These go together. If a slow frame came between them, a finished note would sound again.
    await reeds.run((edit it) => {
      if is_new_stroke { it.strike_again() }
      it.play(latest)
    })

    await until player.motion.sound != latest or @recital_stroke != stroke
  }
}

task explain_silence {
  await until @is_unavailable
  toasts.show(
    "There's no sound, which needs a recent browser and an https address.",
    kind: :warning,
    duration: 0s,
  )
}
