import ./note { pitch_name }

fn chart(tuning: Tuning, row: Row) -> Text {
  in_row = tuning.buttons().filter(button => button.row == row)
  in_row.map(button => "{pitch_name(button.push)}/{pitch_name(button.pull)}").join(" ")
}

test "the G/C box has a row in G, a row in C and four basses" {
  expect chart(:g_c, :outer)
    == "B2/D3 D3/F♯3 G3/A3 B3/C4 D4/E4 G4/F♯4 B4/A4 D5/C5 G5/E5 B5/F♯5 D6/A5"
  expect chart(:g_c, :inner) == "E3/G3 G3/B3 C4/D4 E4/F4 G4/A4 C5/B4 E5/D5 G5/F5 C6/A5 E6/B5"
  expect chart(:g_c, :bass) == "C2/G2 G2/D2 F2/F2 E2/A2"
}

test "the B/C box has every semitone of the two octaves above middle C" {
  pitch = each(60..=84)
  expect Tuning.b_c.buttons().any(button => button.push == pitch or button.pull == pitch)
}

test "no two buttons share a key" (tuning: Tuning) {
  expect Set.of(tuning.buttons().map(button => button.cap())).size == tuning.buttons().size
}
