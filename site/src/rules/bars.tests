import ./helpers { slow_tune }
import ./notation

// Bars match just when they're of one kind.
table Bar      | kind: Int | typed: Str {
  plain        | 1         | "C# D:1/2"
  respelled    | 1         | "db4 d4:0.5"
  pinned       | 1         | "C#@push D:1/2@pull=Q"
  slurred      | 1         | "(C# D:1/2)"
  half_slurred | 1         | "C#(D:1/2)"
  longer       | 2         | "C# D@push"
  higher       | 3         | "C#5 D:1/2"
  backward     | 4         | "D:1/2 C#"
  rest_before  | 5         | "- C# D:1/2"
  rest_after   | 6         | "C# D:1/2 -"
  long_rest    | 7         | "C# D:1/2 -:2"
  two_rests    | 8         | "C# D:1/2 - -"
  begun        | 9         | "C#"
  chord        | 10        | "C+E@pull"
  inverted     | 11        | "E+C"
  broken       | 12        | "C E"
  silent       | 13        | "-"
  empty        | 14        | ""
}

// A tune of more than 600 notes is refused before it has a chart.
type Bars = List<Bar> where it.size < 300

test "the bars that match get the selected bar's pins, and no other changes" (
  others: Bars,
  place: u8,
  is_last_note: Bool,
) {
  model = each(Bar.all.filter(bar => not slow_tune(bar.typed).is_empty()))
  at = Int(place) % (others.size + 1)
  bars = others[..at] + [model] + others[at..]
  text = bars.map(bar => bar.typed).join(each("|", "\n", " |\n| "))

  // Each chord is shown with a pin that no other has.
  shown =
    List.filled_by(slow_tune(text).size, i => Pin { direction: :push, keys: List.filled(i, "Q") })
  first = others[..at].sum(bar => slow_tune(bar.typed).size)
  size = slow_tune(model.typed).size
  expected = bars.flat_map(bar => if bar.kind == model.kind {
    List.filled_by(size, i => some(shown[first + i]))
  } else {
    slow_tune(bar.typed).map(chord => chord.pin)
  })

  selected = if is_last_note { first + size - 1 } else { first }
  expect pins_for_matching_bars(notation.parse(text), shown, selected) == expected
}
