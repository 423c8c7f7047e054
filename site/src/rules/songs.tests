import ./bellows { Loudness }
import ./notation
import ./plan { Plan }
import ./tuning { Tuning }

test "every song can be played on the first box, but for the one that shows a missing note" (
  song: Song,
) {
  tuning: Tuning = if song == :greensleeves { :b_c } else { :g_c }
  chords = tune.chords_of(notation.parse(song.text), song.tempo)
  expect Plan.of(tuning.buttons(), chords, Loudness.medium) is not none
}
