import ../rules/reading { Reading }

const kinds: List<Text> = ["D.C.", "D.S.", "a coda", "an order of parts", "an octave shift"]

// Those with spaces can only be quoted.
table Sign   | text: Str          | kinds: List<Text> {
  dc         | "D.C."             | ["D.C."]
  bare_dc    | "DC"               | ["D.C."]
  spaced_dc  | "d. c. al Fine"    | ["D.C."]
  dacapo     | "dacapo"           | ["D.C."]
  da_capo    | "^Da Capo"         | ["D.C."]
  dc_al_fine | "D.C.alfine"       | ["D.C."]
  dc_al_coda | "D.C.alcoda"       | ["D.C.", "a coda"]
  ds         | "D.S."             | ["D.S."]
  segno      | "segno"            | ["D.S."]
  dal_segno  | "_Dal Segno"       | ["D.S."]
  ds_al_coda | "DS al Coda"       | ["D.S.", "a coda"]
  coda       | "coda"             | ["a coda"]
  dacoda     | "dacoda"           | ["a coda"]
  to_coda    | "<To Coda"         | ["a coda"]
  above      | "8va("             | ["an octave shift"]
  below      | "8vb)"             | ["an octave shift"]
  far_above  | "15ma("            | ["an octave shift"]
  in_words   | "^an octave lower" | ["an octave shift"]
  fine       | "fine"             | []
  trill      | "trill"            | []
  suspended  | "Dsus4"            | []
  over_c     | "D/C"              | []
  two_chords | "D C"              | []
  capo       | "Capo 2"           | []
  origin     | "^Trad. Scottish"  | []
}

table Header | text: Str                  | kinds: List<Text> {
  order      | "P:ABA"                    | ["an order of parts"]
  counted    | "P:A2"                     | ["an order of parts"]
  one_part   | "P:A"                      | []
  lowered    | "V:1 octave=-1"            | ["an octave shift"]
  tenor      | "V:T clef=treble-8"        | ["an octave shift"]
  level      | "V:1 clef=treble octave=0" | []
  title      | "T:Coda for D.C."          | []
}

// None of these is a sign, whatever it spells.
table Decoy   | text: Str {
  nothing     | ""
  grace_notes | "\{dc}"
  label       | "\nP:Coda\n"
  comment     | "% \"D.C.\"\n"
  lyrics      | "\nw:!segno!\n"
}

fn converted(text: Str) -> (Text, Text?) {
  :convertible(notes, warned) = Reading.of(text) else panic("this ABC can be converted")
  (notes, warned)
}

test "ABC converts as if it had no signs, and just the kinds that it has are named, once each" (
  headers: List<Header>,
  steps: List<(Sign, Bool, Decoy)>,
) {
  var music = "G|"
  for (sign, is_quoted, decoy) in steps {
    mark = if is_quoted or sign.text.has(' ') { "\"" } else { "!" }
    music.add("{decoy.text}{mark}{sign.text}{mark}A")
  }

  top = headers.map(header => "{header.text}\n").join("")
  (signed, warned) = converted("X:1\n{top}K:G\n{music}\n\nP:BAB")
  (plain, _) = converted("X:1\nK:G\nG|{"A".repeat(steps.size)}")
  expect signed.replace("\n", " ").replace(" |", "") == plain.replace(" |", "")

  present = headers.flat_map(header => header.kinds) + steps.flat_map(step => step.0.kinds)
  said = warned else ""
  for kind in kinds {
    expect said.split_text(kind).list().size - 1 == if present.has(kind) { 1 } else { 0 }
  }
}
