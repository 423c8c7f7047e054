// What changes the way that a tune is played, but is left out when it's converted.

pub table Omission | title: Str          | spellings: List<Text> {
  da_capo          | "D.C."              | ["D.C", "DC", "da capo", "dacapo"]
  dal_segno        | "D.S."              | ["D.S", "DS", "segno"]
  coda             | "a coda"            | ["coda", "alcoda", "dacoda"]
  part_order       | "an order of parts" | []
  octave_shift     | "an octave shift"   | ["8va", "8vb", "15ma", "15mb", "octave"]
}

// A sign is what's between two "!" or in quotes. Only whole words count, so "Dsus4" isn't a D.S.
pub fn in_sign(sign: Str) -> List<Omission> {
  words = spaced_out(sign)
  Omission.all.filter(kind => kind.spellings.any(spelling => words.contains(spaced_out(spelling))))
}

// Puts one space on each side of every word and mark, so "D.C" and "d. c" both give " d . c ".
fn spaced_out(text: Str) -> Text {
  var spread = ""
  for char in text.lower_ascii().chars {
    spread.add(if char is 'a'..='z' | '0'..='9' { "{char}" } else { " {char} " })
  }

  " {spread.words().list().join(" ")} "
}

// Whether a V: field has a setting such as "octave=-1", or a clef such as "treble-8".
pub fn shifts_octave(voice: Str) -> Bool {
  voice.words().list().any(word => match word.strip_prefix("octave=") {
    some(octaves) => octaves.to_int() != 0
    none => word.ends_with("+8") or word.ends_with("-8")
  })
}

pub fn warning(omissions: [Omission]) -> Text? {
  if omissions.is_empty() { return none }
  var names = ""
  for i, kind in omissions {
    if i > 0 {
      names.add(if i == omissions.size - 1 { " and " } else { ", " })
    }

    names.add(kind.title)
  }

  "Converting leaves out {names}, so the notes will need editing."
}
