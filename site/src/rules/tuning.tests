import ./note { pitch_name }

fn chart(tuning: Tuning, row: Row) -> Text {
  in_row = tuning.buttons().filter(button => button.row == row)
  in_row.map(button => "{pitch_name(button.push)}/{pitch_name(button.pull)}").join(" ")
}

test "the G/C box has a row in G, a row in C and four basses" {
  expect chart(:g_c, :outer)
    == "B2/D3 D3/F♯3 G3/A3 B3/C4 D4/E4 G4/F♯4 B4/A4 D5/C5 G5/E5 B5/F♯5 D6/A5"
  expect chart(:g_c, :inner) == "E3/G3 G3/B3 C4/D4 E4/F4 G4/A4 C5/B4 E5/D5 G5/F5 C6/A5 E6/B5"
  expect chart(:g_c, :bass) == "C2/G2 G2/D2 F2/F2 E2/A2"
}

test "the D/G box has a row in D, a row in G and four basses" {
  expect chart(:d_g, :outer)
    == "F♯3/A3 A3/C♯4 D4/E4 F♯4/G4 A4/B4 D5/C♯5 F♯5/E5 A5/G5 D6/B5 F♯6/C♯6 A6/E6"
  expect chart(:d_g, :inner) == "B3/D4 D4/F♯4 G4/A4 B4/C5 D5/E5 G5/F♯5 B5/A5 D6/C6 G6/E6 B6/F♯6"
  expect chart(:d_g, :bass) == "G2/D2 D2/A2 C2/C2 B2/E2"
}

// The page calls D♯ and A♯ by their usual names, E♭ and B♭, even in the key of B.
test "the B/C box has a row in B, a row in C and four basses" {
  expect chart(:b_c, :outer)
    == "E♭3/F♯3 F♯3/B♭3 B3/C♯4 E♭4/E4 F♯4/G♯4 B4/B♭4 E♭5/C♯5 F♯5/E5 B5/G♯5 E♭6/B♭5 F♯6/C♯6"
  expect chart(:b_c, :inner) == "E3/G3 G3/B3 C4/D4 E4/F4 G4/A4 C5/B4 E5/D5 G5/F5 C6/A5 E6/B5"
  expect chart(:b_c, :bass) == "C2/G2 G2/D2 D2/F2 E2/A2"
}

test "the one-row box has just a row in C and one bass" {
  expect chart(:one_row, :outer) == ""
  expect chart(:one_row, :inner) == "E3/G3 G3/B3 C4/D4 E4/F4 G4/A4 C5/B4 E5/D5 G5/F5 C6/A5 E6/B5"
  expect chart(:one_row, :bass) == "C2/G2"
}

test "the B/C box has every semitone of the two octaves above middle C" {
  pitch = each(60..=84)
  expect Tuning.b_c.buttons().any(button => button.push == pitch or button.pull == pitch)
}

test "no two buttons share a key" (tuning: Tuning) {
  expect Set.of(tuning.buttons().map(button => button.cap())).size == tuning.buttons().size
}
