// How wide the chart draws each move, in pixels.
import ./move { Move }
import ./shown { ShownMove }

pub const breath_width = 64
const rest_width = 18

// A longer chord is wider, up to a limit.
const briefest_chord_width = 34
const longest_chord_width = 160
const milliseconds_a_pixel = 30

// Every chord has room for its keys, which chart.css draws a little narrower than this.
const key_width = 28
const room_beside_keys = 12

// The breath or the rest before the chord, if there is one.
pub fn silence_width(shown: ShownMove) -> Int {
  if shown.breath is not none { return breath_width }
  if shown.move.chord.pause > 0 { rest_width } else { 0 }
}

pub fn notes_width(move: Move) -> Int {
  for_length = briefest_chord_width + move.chord.milliseconds / milliseconds_a_pixel
  for_keys = room_beside_keys + key_width * move.grip.buttons.size
  max(min(for_length, longest_chord_width), for_keys)
}

pub fn width_of(moves: [ShownMove]) -> Int {
  moves.sum(shown => silence_width(shown) + notes_width(shown.move))
}
