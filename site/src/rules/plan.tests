import random
import ./helpers { slow_tune }
import ./notation
import ./note { Note }
import ./rivals { breaths_in_slurs }
import ./songs { Song }
import ./tuning { Direction, Tuning }

fn plan_of(
  tuning: Tuning,
  text: Str,
  loudness: Loudness = :medium,
  row: RowChoice = :any_row,
) -> Plan {
  Plan.of(tuning.buttons(), slow_tune(text), loudness, row: row)
    else panic("the tune can be played")
}

fn tablature(plan: Plan) -> Text {
  words = plan.moves.map(move => {
    air = if move.breath() is none { "" } else { "air " }
    "{air}{move.grip.direction.arrow}{move.grip.caps()}"
  })

  words.join(" ")
}

fn breaths(plan: Plan) -> Int { plan.moves.count(move => move.breath() is not none) }

test "a scale goes in and out along one row, and needs no air" {
  expect tablature(plan_of(:one_row, "C D E F G A B C5")) == "←D →D ←F →F ←G →G →H ←H"
}

test "a run of pushes begins with the bellows open" {
  expect plan_of(:one_row, "C:2 E:2").moves[0].before == 255_000
  expect tablature(plan_of(:one_row, "C:6")) == "←D"
}

test "a second row saves a breath that one row has to take" {
  expect breaths(plan_of(:one_row, "E:3 C:3 E:3")) > 0
  expect tablature(plan_of(:g_c, "E:3 C:3 E:3")) == "←F →R ←F"
}

test "a breath is taken early if there's a rest or a bar line for it" {
  expect tablature(plan_of(:one_row, "C C C - C | C C C")) == "←D ←D ←D air ←D ←D ←D ←D"
  expect tablature(plan_of(:one_row, "C C C C | C C C")) == "←D ←D ←D ←D air ←D ←D ←D"
}

test "louder playing and chords need more breaths" {
  expect breaths(plan_of(:one_row, "C:3 C:3 C:3", loudness: :soft)) == 0
  expect breaths(plan_of(:one_row, "C:3 C:3 C:3")) == 1
  expect breaths(plan_of(:one_row, "C:3 C:3 C:3", loudness: :loud)) == 2
  expect breaths(plan_of(:one_row, "C+E:3 C+E:3 C+E:3")) == 2
}

test "a tune with an obstacle has no plan, and an empty one has no moves" {
  expect Plan.of(Tuning.g_c.buttons(), slow_tune(each("C C#", "F+G", "C:7")), :medium) is none
  expect plan_of(:g_c, "").moves.is_empty()
}

// The proof covers calls that return, so this checks that the search always does.
test "the search finds a way through any playable notes" (
  tuning: Tuning,
  loudness: Loudness,
  picks: List<(u8, Direction, u16)>,
) {
  box = tuning.buttons()
  longest = travel / loudness.pressure
  chords = picks.filter_map(((button, direction, time)) => {
    note = try Note.at(box[Int(button) % box.size].pitch(direction))
    Chord { notes: [note], milliseconds: longest - Int(time) % longest }
  })

  expect Plan.of(box, chords, loudness)?.moves.size == picks.size
}

test "a plan keeps its fingering from anywhere that has enough air" {
  resumed = plan_of(:g_c, "E E E E").resumed_at(210_000)
  expect tablature(resumed) == "←F ←F ←F ←F" and resumed.moves[3].end == 10_000
}

test "with less air it changes its later buttons, or else adds a breath" {
  plan = plan_of(:g_c, "E E E E")
  expect tablature(plan.resumed_at(140_000)) == "←F ←F →T →T"
  expect tablature(plan.resumed_at(0)) == "air ←F ←F ←F ←F"
}

// People have learned these, so a change to the coach mustn't move them.
test "the songs keep the fingerings that they had before there were pins" {
  (song, tempo, expected) = each(
    (Song.scale, 80, "←D →D ←F →F ←G →G →H ←H →H →G ←G →F ←F →D ←D"),
    (
      Song.saints,
      170,
      "←D ←F →F ←G ←D ←F →F ←G air ←D ←F →F ←G →T →R →T ←T →T →T ←T →R →R →T ←G ←G →F ←F →F ←G ←F →R →D ←Z S D",
    ),
    (
      Song.silent_night,
      80,
      "←F G →F G ←F G →R T ←F G →F G ←F G air ←D F →F J air →F J →F H ←F H →T I ←F Y →F U →F U air →G I ←G U →F U ←F Y →F U ←F Y →R T",
    ),
  )

  chords = tune.chords_of(notation.parse(song.text), tempo)
  expect Plan.of(Tuning.g_c.buttons(), chords, :medium).map(plan => tablature(plan)) == expected
}

// The number was recorded from the coach as it was before there were slurs.
test "tunes with no slurs keep every button and breath, when planned and when planned again" {
  set_time_limit(120s)
  words = ["C", "D", "E", "F", "G", "A", "B", "C5", "C+E", "F+A", "-", "C@push", "G2+D"]
  var rng = random.new(17), digest = 0
  for _ in 0..150 {
    typed = List.filled_by(20, _ => {
      (notes, pin) = words[rng.below(words.size)].cut('@')
      length = "{notes}:{1 + rng.below(8)}/4"
      "{length}{if pin is some(way) { "@{way}" } else { "" }}{if rng.below(4) == 0 { "|" } else { "" }}"
    })

    tuning = if rng.below(3) == 0 { Tuning.one_row } else { Tuning.g_c }
    (loudness, row) = (Loudness.all[rng.below(3)], RowChoice.all[rng.below(3)])
    plan = plan_of(tuning, typed.join(" "), loudness: loudness, row: row)
    for move in plan.moves + plan.after(3).resumed_at(rng.below(travel + 1)).moves {
      for number in [move.start, move.end] + move.grip.caps().bytes.map(byte => Int(byte)) {
        digest = (digest * 1_000_003 + number) % 1_000_000_007
      }
    }
  }

  expect digest == 609_717_228
}

test "a pin fixes a direction, or the buttons too, even across the rows" {
  expect tablature(plan_of(:g_c, "C@pull D@push E@PULL G:2@push=y C+E@push=DF"))
    == "→R ←T →T ←Y ←D F"
  expect tablature(plan_of(:g_c, "G+B+D5@push=GUI C5+A@pull=IG")) == "←G U I →I G"
}

test "the breaths and the other notes are planned around a pin" {
  expect tablature(plan_of(:g_c, "C:4 C:4")) == "←D →R"
  expect tablature(plan_of(:g_c, "C:4@push C:4@push")) == "←D air ←D"
  expect tablature(plan_of(:g_c, "C:4 C:4@push")) == "→R ←D"
}

test "planning again takes a breath rather than leave a pin" {
  expect tablature(plan_of(:g_c, "E E E@push E@push=F").resumed_at(140_000)) == "←F ←F air ←F ←F"
}

test "a row includes the basses, and is kept to at the cost of a breath" {
  expect tablature(plan_of(:g_c, "C2+G C+E F+C5", row: :outer)).starts_with("←Z Y →R T")
  expect tablature(plan_of(:g_c, "C:4 C:4", row: :inner)) == "←D air ←D"
  expect tablature(plan_of(:g_c, "E E E E", row: :inner).resumed_at(140_000)) == "←F ←F air ←F ←F"
}

test "the row does nothing on the one-row box" (row: RowChoice) {
  notes = "C2 G2 C2+C G3:3 | G3:4 B3 G2+D E:5"
  expect plan_of(:one_row, notes, row: row).moves == plan_of(:one_row, notes).moves
}

test "a slur moves a breath from a bar line or a rest to before its first note" {
  expect tablature(plan_of(:g_c, "F:2 F:2 | F F:2")) == "→F →F air →F →F"
  expect tablature(plan_of(:g_c, "F:2 (F:2{each(" | ", "\n")}F F:2)")) == "→F air →F →F →F"
  expect tablature(plan_of(:g_c, "F:3 F - F:3")) == "→F →F air →F"
  expect tablature(plan_of(:g_c, "F:3 ( F - F:3 )")) == "→F air →F →F"
}

test "there may be a breath between two slurs, or in a rest at a slur's edge" {
  expect tablature(plan_of(:g_c, "(F:2|F:2)(F:2|F:2)")) == "→F →F air →F →F"
  expect tablature(plan_of(:g_c, each("F:2 F:2 (- F F:2)", "(F:2 F:2 -) F F:2")))
    == "→F →F air →F →F"
}

test "the bellows may turn round in a slur, and a slur of one note changes nothing" {
  expect tablature(plan_of(:g_c, "(C:4 C:4)")) == "←D →R"
  for (slurred, plain) in [("(C) D E", "C D E"), ("F:3 (F) - (F:3)", "F:3 F - F:3")] {
    expect plan_of(:g_c, slurred).moves.map(move => (move.grip, move.start))
      == plan_of(:g_c, plain).moves.map(move => (move.grip, move.start))
  }
}

test "a slur is kept at the cost of more breaths, or of other buttons" {
  expect tablature(plan_of(:g_c, "F:3 F:3 F:3 F:3")) == "→F →F air →F →F"
  expect tablature(plan_of(:g_c, "F:3 (F:3 F:3) F:3")) == "→F air →F →F air →F"
  expect tablature(plan_of(:g_c, "D:4 - D:3")) == "→D air →D"
  expect tablature(plan_of(:g_c, "(D:4 - D:3)")) == "←T →D"
}

test "a slur that has room from just one place begins there" {
  plan = plan_of(:one_row, "{each("", "F:6")} (F:2 E:6)")
  expect plan.moves[plan.moves.size - 2].start == 200_000 and breaths_in_slurs(plan.moves) == 0
}

test "a slur that's too long has as few breaths as will do, in the best of the places" {
  expect tablature(plan_of(:g_c, "(F:4 F:4)")) == "→F air →F"
  expect tablature(plan_of(:g_c, "(F:3 F - F F:3)")) == "→F →F air →F →F"
  expect tablature(plan_of(:g_c, "(F:3 - F:3 F:3 - F:3)")) == "→F →F air →F →F"
  expect tablature(plan_of(:g_c, "F:3 (F:4 F:2 F:2 F:4)")) == "→F air →F →F air →F →F"
}

test "pins and the row outrank a slur" {
  expect tablature(plan_of(:g_c, "(C:4@push C:4@push)")) == "←D air ←D"
  expect tablature(plan_of(:g_c, "(C:4 C:4)", row: :inner)) == "←D air ←D"
}

test "planning again keeps a slur, by a breath before it or by changing even the next buttons" {
  expect tablature(plan_of(:g_c, "(F:2 F:2)").resumed_at(150_000)) == "air →F →F"
  expect tablature(plan_of(:g_c, "(E E E E)").after(1).resumed_at(10_000)).starts_with("→T")
}

test "planning again drops a breath in a slur, once there's air enough without it" {
  short = plan_of(:g_c, "(F:2 F:2 F:1)").after(1).resumed_at(160_000)
  expect tablature(short) == "→F air →F"
  expect tablature(short.resumed_at(150_000)) == "→F →F"
}

// The directions that each row leaves for a note on the G/C box, worked out by hand.
table Tone | note: Str | pin: Str | any_row: Str | inner: Str {
  either   | "C"       | ""       | "←→"         | "←"
  pulled   | "F"       | ""       | "→"          | "→"
  pushed   | "G"       | "@push"  | "←"          | "←"
}

// The bellows hold 24 quarters of a beat.
type Quarters = Int where 1 <= it <= 24

type Slurs = List<List<(Tone, Quarters, Bool)>>
  where it.size <= 5 and it.all(slur => slur.size <= 12)

// A slow model, which has the fewest breaths that can leave the bellows at each quarter.
fn fewest_breaths(slur: [(Tone, Quarters, Bool)], row: RowChoice) -> Int {
  var fewest = List.filled(25, 0)
  for (tone, quarters, _) in slur {
    ways = if row == :inner { tone.inner } else { tone.any_row }
    var next = List.filled(25, slur.size)
    for before in 0..=24 {
      for start in 0..=24 {
        for (arrow, end) in [("←", start - quarters), ("→", start + quarters)] {
          if not ways.contains(arrow) or not (0 <= end <= 24) { continue }
          next[end] = min(next[end], fewest[before] + (if start == before { 0 } else { 1 }))
        }
      }
    }

    fewest = next
  }

  fewest.min() else panic("there are 25 positions")
}

test "each slur has as few breaths as any way of playing it" (slurs: Slurs, opening: Position) {
  set_time_limit(120s)
  row = each(RowChoice.any_row, RowChoice.inner)
  typed = slurs.filter(slur => not slur.is_empty()).map(slur => {
    words = slur.map(((tone, quarters, has_rest)) => {
      "{if has_rest { "- " } else { "" }}{tone.note}:{quarters}/4{tone.pin}"
    })

    "({words.join(" ")})"
  })

  plan = plan_of(:g_c, typed.join(each("", " E:2 | ")), row: row)
  fewest = slurs.sum(slur => fewest_breaths(slur, row))
  expect breaths_in_slurs(plan.moves) == fewest
  expect breaths_in_slurs(plan.resumed_at(opening).moves) == fewest
}
