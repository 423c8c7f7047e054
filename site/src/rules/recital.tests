import ./bellows { Loudness }
import ./helpers { slow_tune }
import ./notation
import ./songs { Song }
import ./tune { chords_of }
import ./tuning { Tuning }

test "each chord of a song is heard for its whole time, and nothing else is" {
  loudness = each(Loudness.soft, Loudness.medium)
  song = each(Song.saints, Song.silent_night, Song.sailor)
  chords = chords_of(notation.parse(song.text), song.tempo)
  plan = Plan.of(Tuning.g_c.buttons(), chords, loudness) else panic("these songs can be played")
  var recital = Recital.of(plan) else panic("these songs have notes")
  var heard = List.filled(chords.size, 0)
  loop {
    recital.advance(1)
    cue = recital.cue() else break
    sound = recital.motion.sound
    if sound.pitches.is_empty() { continue }
    expect sound.pitches == chords[cue.index].pitches() and sound.pressure == loudness.pressure
    heard[cue.index] += 1
  }

  expect heard == chords.map(chord => Int(chord.milliseconds))
}

test "the bellows end where the plan says, at any frame rate" {
  plan = Plan.of(Tuning.one_row.buttons(), slow_tune("C:6 - E:6 D:1/3"), :medium)
    else panic("it can be played")
  var recital = Recital.of(plan) else panic("it has notes")
  frame = each(7, 16, 100)
  while recital.cue() is not none { recital.advance(frame) }
  expect recital.motion == Motion.still(16_700)
}
