// Runs the synthesizer on the browser's audio thread, and tells it what the instrument is doing.
import browser
import sound
import ../rules/synth { Synth }
import ./player

var audio: AudioContext? = none
pub var is_unavailable = false

// A browser allows sound only after a click, a key press or the end of a touch, and a phone may
// suspend it later. So each of those calls this.
pub action wake() {
  overlap if running

  if not window.supports("AudioContext") {
    @is_unavailable = true
    return
  }

  match @audio {
    none => @audio = AudioContext()
    some(context) => if context.state != :running {
      await context.resume() catch _ {}
    }
  }
}

task follow_player {
  run while @audio is not none

  context = @audio else return
  rate = F64(context.sample_rate)
  var (node, reeds) = await sound.keep(context, () => Synth(rate), Synth.fill) else {
    @is_unavailable = true
    return
  }

  node.connect(context.destination)
  loop {
    latest = copy player.motion.sound
    await reeds.run((edit it) => it.play(latest))
    await until player.motion.sound != latest
  }
}
