// The tunes that the page comes with, all of them traditional or long out of copyright.
import ./tune { Tempo }

pub table Song | title: Str        | tempo: Tempo | text: Str {
  scale        | "First scale"     | 80           | scale_notes
  saints       | "When the Saints" | 160          | saints_notes
  silent_night | "Silent Night"    | 96           | silent_night_notes
  sailor       | "Drunken Sailor"  | 170          | sailor_notes
  greensleeves | "Greensleeves"    | 140          | greensleeves_notes
  own          | "My own tune"     | 100          | ""
}

const scale_notes = """
  C D E F | G A B C5
  B A G F | E D C:2
  """

const saints_notes = """
  C E F | G:4 | - C E F | G:4
  - C E F | G:2 E:2 | C:2 E:2 | D:4
  - E E D | C:3 C | E:2 G:2 | G F:3
  -:2 E F | G:2 E:2 | C:2 D:2
  C2+G3+C:4
  """

const silent_night_notes = """
  E+G:3/2 F+A:1/2 E+G | C+E:3
  E+G:3/2 F+A:1/2 E+G | C+E:3
  F+D5:2 F+D5 | F+B:3
  E+C5:2 E+C5 | E+G:3
  F+A:2 F+A | A+C5:3/2 G+B:1/2 F+A
  E+G:3/2 F+A:1/2 E+G | C+E:3
  """

const sailor_notes = """
  D2+A A:1/2 A:1/2 A2+A A:1/2 A:1/2
  D2+A D A2+F A
  C2+G G:1/2 G:1/2 G2+G G:1/2 G:1/2
  C2+G C G2+E G
  D2+A A:1/2 A:1/2 A2+A A:1/2 A:1/2
  D2+A B F2+C5 D5
  F2+C5 A C2+G E | D2+D:2 D2+D:2
  """

const greensleeves_notes = """
  A | C5:2 D5 | E5:3/2 F#5:1/2 E5
  D5:2 B | G:3/2 A:1/2 B | C5:2 A
  A:3/2 G#:1/2 A | B:2 G# | E:2 A
  C5:2 D5 | E5:3/2 F#5:1/2 E5
  D5:2 B | G:3/2 A:1/2 B
  C5:3/2 B:1/2 A | G#:3/2 F#:1/2 G#
  A:3
  """
