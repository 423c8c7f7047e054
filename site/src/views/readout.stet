// What the instrument is doing, in figures.
import ../rules/bellows { percent_open }
import ../rules/note { pitch_name }
import ../state/player

pub view Readout() {
  live sound = player.motion.sound
  live names = @sound.pitches.sorted().map(pitch_name).join(" ")
  live direction = player.motion.direction()

  <dl class="readout" class.push={@direction == :push} class.pull={@direction == :pull}>
    <div>
      <dt>"Sounding"</dt>
      <dd id="sounding">
        if @names.is_empty() { "–" } else { {@names} }
      </dd>
    </div>
    <div>
      <dt>"Pressure"</dt>
      <dd id="pressure">
        "{@sound.pressure}%"
        <span class="gauge"><span style.width="{@sound.pressure}%"></span></span>
      </dd>
    </div>
    <div>
      <dt>"Open"</dt>
      <dd id="opening">"{percent_open(player.motion.to)}%"</dd>
    </div>
  </dl>
}
