import random
import ./bellows { Arm, Hands, Loudness, Pressure, end_of_travel, squeeze }
import ./controls { Control }
import ./grip { grips_for }
import ./helpers { slow_tune }
import ./notation
import ./songs { Song }
import ./tune { Slurring }
import ./tuning { Button, Direction, RowChoice, Tuning }

data Pupil {
  lesson: Lesson,
  position: Position,
  // Each breath that has lit or turned round, however briefly.
  asked: List<Cue> = [],
  // The number of each note that she breathed before while the valve was lit.
  breathed: Set<Int> = Set(),
}

fn Pupil.new(
  tuning: Tuning,
  chords: [Chord],
  row: RowChoice = :any_row,
  loudness: Loudness = :medium,
) -> Pupil {
  plan = Plan.of(tuning.buttons(), chords, loudness, row: row) else panic("the tune can be played")
  Pupil { lesson: Lesson(plan, 0), position: plan.moves[0].before }
}

fn Pupil.frame(edit self, hands: Hands, milliseconds: Size) {
  before = @light()
  lit = @lesson.cue()
  motion = squeeze(@position, hands, milliseconds)
  @position = motion.to
  @lesson.hear(motion, milliseconds)
  if @lesson.cue() is some(cue) and cue.is_breath and @light() != before { @asked.push(cue) }

  // If she has left a note to breathe, and it has counted, then the breath is before the next one.
  if lit is some(cue) and cue.is_breath and hands.is_valve_open and motion.from != motion.to {
    is_playing = motion.sound.pitches.sorted() == cue.move.chord.pitches().sorted()
    @breathed.add(if is_playing { cue.index } else { @lesson.played.size })
  }
}

// Up to the lit move, the chart has the breaths that she took when told to, and any that's lit.
fn Pupil.check_breaths(self) {
  cue = @lesson.cue()
  for i, shown in @lesson.shown() {
    is_lit = cue?.index == i and cue?.is_breath == true
    if i <= @lesson.played.size {
      expect (shown.breath is not none) == (@breathed.has(i) or is_lit)
    }
  }
}

fn Pupil.light(self) -> (Int, List<Control>)? {
  @lesson.cue().map(cue => (cue.index, cue.controls()))
}

fn Pupil.hold(edit self, hands: Hands, milliseconds: Int, frame: Size = 20) {
  for _ in 0..milliseconds / frame { @frame(hands, frame) }
}

// A space among the keys is the air valve.
fn Pupil.play(edit self, keys: Str, direction: Direction, milliseconds: Int) {
  buttons = Tuning.g_c.buttons().filter(button => keys.contains(button.cap()))
  arm = Arm { toward: end_of_travel(direction), pressure: 50 }
  @hold(Hands { buttons, is_valve_open: keys.has(' '), arm }, milliseconds)
}

fn Pupil.lit(self) -> Text {
  cue = @lesson.cue() else return "done"
  if cue.is_breath { "air" } else { "{cue.index}: {cue.move.chord.name()}" }
}

fn hands_for(cue: Cue, pressure: Pressure) -> Hands {
  arm = Arm { toward: end_of_travel(cue.direction()), pressure }
  if cue.is_breath {
    Hands { is_valve_open: true, arm }
  } else {
    Hands { buttons: cue.move.grip.buttons, arm }
  }
}

// She holds what's lit, and looks up after each `glance`. Once she has seen the light change, she
// holds on for `lateness`, and lets go before she looks again. Times are in milliseconds.
data Habits { touch: Pressure, glance: Int, lateness: Int = 0, frame: Size = 20 }

// Gives the number of the note that each breath came before, of those that she saw lit.
fn Pupil.follow(edit self, habits: Habits) -> List<Int> {
  var breaths = List<Int>()
  for _ in 0..60 {
    cue = @lesson.cue() else break
    if cue.is_breath { breaths.push(cue.index) }
    (hands, light) = (hands_for(cue, habits.touch), @light())
    while @light() == light {
      expect room(@position, cue.direction()) > 0
      @hold(hands, habits.glance, frame: habits.frame)
    }

    @hold(hands, habits.lateness, frame: habits.frame)
    @frame(Hands {}, habits.frame)
  }

  breaths
}

test "the light waits through silence, the wrong direction and an extra note" {
  var pupil = Pupil(:one_row, slow_tune("C E"))
  pupil.play("", :push, 2000)
  pupil.play("D", :pull, 1200)
  pupil.play("DF", :push, 600)
  expect pupil.lit() == "0: C4" and pupil.lesson.percent_played() == 0
  pupil.play("D", :push, 980)
  expect pupil.lit() == "0: C4" and pupil.lesson.percent_played() == 98
  pupil.play("D", :push, 20)
  expect pupil.lit() == "1: E4"
}

test "a clipped note counts, but a brush of the button doesn't" {
  (time, expected) = each((320, "0: C4"), (340, "1: E4"))
  var pupil = Pupil(:one_row, slow_tune("C E"))
  pupil.play("D", :push, time)
  pupil.play("", :push, 20)
  expect pupil.lit() == expected
}

test "the right note counts on any button" {
  var pupil = Pupil(:g_c, slow_tune("C"))
  pupil.play("R", :pull, 1000)
  expect pupil.lit() == "done"
}

test "one long note isn't two" {
  var pupil = Pupil(:one_row, slow_tune("C:1/2 C:1/2"))
  pupil.play("D", :push, 1500)
  pupil.play("", :push, 20)
  expect pupil.lit() == "1: C4"
  pupil.play("D", :push, 500)
  expect pupil.lit() == "done"
}

test "wasting air brings a breath before it has run out, and taking it lights the note again" {
  var pupil = Pupil(:one_row, slow_tune("C"))
  pupil.play("F", :push, 2020)
  expect pupil.lit() == "air" and pupil.position == 49_000
  pupil.play(" ", :pull, 400)
  expect pupil.lit() == "0: C4"
}

test "a pause in a long note doesn't bring a breath that the rest of it can do without" {
  var pupil = Pupil(:one_row, slow_tune("C:6"))
  pupil.play("D", :push, 1000)
  pupil.play("", :push, 100)
  expect pupil.lit() == "0: C4"
  pupil.play("D", :push, 5000)
  expect pupil.lit() == "done"
}

test "the right note brings a breath too, if an open valve has wasted its room" {
  var pupil = Pupil(:one_row, slow_tune("C:6"))
  pupil.play("D ", :push, 100)
  expect pupil.lit() == "air"
}

test "a breath's light goes out at its mark, even if the right note takes the bellows there" {
  var pupil = Pupil(:g_c, slow_tune("C:6"))
  pupil.play("F", :push, 500)
  expect pupil.lit() == "air"
  pupil.play("R", :pull, 500)
  expect pupil.lit() == "0: C4" and pupil.position == 300_000
}

test "a breath that overshoots its mark, and leaves no room for its note, turns round" {
  var pupil = Pupil(:one_row, slow_tune("C:3 - D:3/4 C:5.5"))
  pupil.play("D", :push, 3000)
  while pupil.position < 235_000 { pupil.play(" ", :pull, 20) }
  expect pupil.lesson.cue()?.move.start == 255_000 and pupil.lesson.cue()?.direction() == :pull
  pupil.frame(Hands { is_valve_open: true, arm: Arm { toward: 300_000, pressure: 100 } }, 60)
  expect pupil.lit() == "air" and pupil.lesson.cue()?.direction() == :push
}

type Reaction = Int where 20 <= it <= 600
type Touch = Int where 10 <= it <= 100

test "someone who follows the lights gets to the end, however late or hard she plays" (
  reaction: Reaction,
  touch: Touch,
) {
  song = each(Song.saints, Song.silent_night)
  var pupil = Pupil(:g_c, tune.chords_of(notation.parse(song.text), song.tempo))
  _ = pupil.follow(Habits { touch, glance: reaction })
  expect pupil.lit() == "done"
}

test "she gets to the end of slurs that are tight, too long or have one place to start" (
  reaction: Reaction,
  touch: Touch,
) {
  notes = each(
    "F:3 (F:3 F:3)",
    "F:6 (F:2 G:6@push)",
    "G:5 (C:2 F:3 G:5.9@push F:4) (E:3 E:4)",
    "(F:4 F:4 C:1 F:2 G:6@push)",
  )

  var pupil = Pupil(:g_c, slow_tune(notes))
  _ = pupil.follow(Habits { touch, glance: reaction })
  expect pupil.lit() == "done"
}

type Promptly = Int where 20 <= it <= 300

test "someone who follows the lights breathes once, before the slur" (reaction: Promptly) {
  var pupil = Pupil(:g_c, slow_tune(each("F:3 ( F - F:3 )", "F:2 (F:2 | F F:2)")))
  expect pupil.follow(Habits { touch: 50, glance: reaction }) == [1]
}

test "a breath before a tight slur stays lit right up to its mark" {
  var pupil = Pupil(:g_c, slow_tune("F:3 (F:3 F:2.9)"))
  pupil.play("F", :pull, 3000)
  while pupil.lit() == "air" { pupil.play(" ", :push, 20) }
  expect pupil.position == 0
}

test "holding on to a note until the slur after it has no room brings a breath before the slur" {
  var pupil = Pupil(:one_row, slow_tune("A (F:2 F:2)"))
  pupil.play("G", :pull, 2000)
  expect pupil.lit() == "1: F4" and pupil.position == 100_000
  pupil.play("G", :pull, 20)
  expect pupil.lit() == "air"
}

test "running short in a slur brings other buttons if there are any, and otherwise a breath" {
  (tuning, lit) = each((Tuning.g_c, "1: E4"), (Tuning.one_row, "air"))
  var pupil = Pupil(tuning, slow_tune("(E:2 E:2)"))
  pupil.play("F", :push, 5000)
  expect pupil.lit() == lit
}

test "someone who keeps overshooting the mark before a slur is turned round twice, and no more" {
  var pupil = Pupil(:one_row, slow_tune("F:6 (F:2 E:6)"))
  expect pupil.follow(Habits { touch: 50, glance: 20 }) == [1, 1, 1, 2]
}

test "a slur whose first note goes either way doesn't turn her round for ever" {
  (notes, tuning, loudness, lateness) = each(
    ("F:5 (C:2 C:5)", Tuning.g_c, Loudness.medium, 300),
    ("F:5 (C:2 C:4)", Tuning.g_c, Loudness.medium, 250),
    ("B:3 (B D:3)", Tuning.d_g, Loudness.loud, 200),
  )

  var pupil = Pupil(tuning, slow_tune(notes), loudness: loudness)
  _ = pupil.follow(Habits { touch: loudness.pressure, glance: 10, lateness, frame: 10 })
  expect pupil.asked.count(cue => cue.index == 1) <= 3
  expect pupil.lit() == "done"
}

// Notes that take up to the whole travel, most of them in slurs.
fn drawn_tune(edit rng: random.Rng, loudness: Loudness) -> List<Chord> {
  var chords = List<Chord>()
  for _ in 0..2 + rng.below(5) {
    notes = slow_tune(["C", "D", "E", "F", "G", "C+E"][rng.below(6)])[0].notes
    air = (1 + rng.below(12)) * travel / 12
    slur: Slurring = if chords.is_empty() or rng.below(3) == 0 { :begins } else { :continues }
    chords.push(Chord { notes, milliseconds: air / (notes.size * loudness.pressure), slur })
  }

  chords
}

test "a late follower gets through any tune, and a note's fourth breath is only for want of room" (
  seed: u64,
) {
  var rng = random.new(seed)
  for _ in 0..20 {
    tuning = [Tuning.g_c, Tuning.b_c, Tuning.one_row][rng.below(3)]
    loudness = Loudness.all[rng.below(3)]
    chords = drawn_tune(edit rng, loudness)
    var pupil = Pupil(tuning, chords, loudness: loudness)
    (lateness, touch) = (rng.below(501), [loudness.pressure, 20, 100][rng.below(3)])
    _ = pupil.follow(Habits { touch, glance: 10, lateness, frame: 10 })
    expect pupil.lit() == "done"
    pupil.check_breaths()
    for i, chord in chords {
      breaths = pupil.asked.filter(cue => cue.index == i)
      expect breaths.size <= 4
      fourth = breaths.get(3) else continue
      for grip in grips_for(tuning.buttons(), chord.pitches()) {
        expect air_for(chord, loudness) > room(fourth.move.before, grip.direction)
      }
    }
  }
}

test "air that's wasted before a slur brings a breath every time" {
  var pupil = Pupil(:one_row, slow_tune("(F:2 F:2)"))
  for _ in 0..5 {
    pupil.play("G", :pull, 2100)
    expect pupil.lit() == "air"
    pupil.play(" ", :push, 1000)
    expect pupil.lit() == "0: F4"
  }
}

type Fingers = lit_chord | valve | chord_and_valve | any_button | wrong_note | nothing
type Frame = Int where 1 <= it <= 100
data Whim { fingers: Fingers, direction: Direction, touch: Touch, frame: Frame, frames: u8 }

fn Whim.hands(self, cue: Cue) -> Hands {
  box = Tuning.g_c.buttons()
  buttons: List<Button> = match @fingers {
    :lit_chord | :chord_and_valve => cue.move.grip.buttons
    :any_button => box.filter(button => cue.move.chord.pitches().has(button.pitch(@direction)))
    :wrong_note => [box[0]]
    :valve | :nothing => []
  }

  arm = Arm { toward: end_of_travel(@direction), pressure: @touch }
  Hands { buttons, is_valve_open: @fingers is :valve | :chord_and_valve, arm }
}

test "whatever she does, what's lit can be done from where the bellows are" (whims: List<Whim>) {
  notes = each("C:5 F:3 F:3 - G:2 C:4 | G:5 E:6 G", "(C:5 F:3) (F:3 - G:2 C:4 | G:5) (E:6 G)")
  var pupil = Pupil(:g_c, slow_tune(notes))
  for whim in whims {
    hands = whim.hands(pupil.lesson.cue() else return)
    for _ in 0..whim.frames {
      pupil.frame(hands, whim.frame)
      cue = pupil.lesson.cue() else return
      if cue.is_breath {
        expect direction_between(pupil.position, cue.move.start) == cue.direction()
      } else {
        air_left = air_for(cue.move.chord, :medium) - pupil.lesson.credit
        expect air_left <= room(pupil.position, cue.direction())
      }
    }
  }
}

test "whatever she does, the chart keeps just the breaths that she took when told to" (seed: u64) {
  var rng = random.new(seed)
  var pupil = Pupil(:g_c, drawn_tune(edit rng, :medium))
  for _ in 0..200 {
    (fingers, direction) = (Fingers.all[rng.below(Fingers.all.size)], Direction.all[rng.below(2)])
    whim = Whim { fingers, direction, touch: 50, frame: 100, frames: 1 + u8(rng.below(10)) }
    hands = whim.hands(pupil.lesson.cue() else return)
    for _ in 0..whim.frames {
      pupil.frame(hands, whim.frame)
      pupil.check_breaths()
    }
  }
}

fn Pupil.shown_breaths(self) -> List<(Int, Int)?> {
  @lesson.shown().map(shown => shown.breath.map(breath => (breath.from, breath.to)))
}

test "a breath is shown as far as she took it, and the last of several stands for them all" {
  var pupil = Pupil(:one_row, slow_tune("F:4 F:4"))
  pupil.play("F", :pull, 4000)
  pupil.play(" ", :push, 400)
  pupil.play(" ", :pull, 400)
  expect pupil.position == 200_000
  pupil.play(" ", :push, 300)
  pupil.play("", :push, 100)
  pupil.play(" ", :push, 300)
  pupil.play("F", :pull, 4000)
  expect pupil.shown_breaths() == [none, some((200_000, 20_000))]
}

test "a breath that she takes unasked isn't shown, and nor is one that she plays through" {
  var pupil = Pupil(:one_row, slow_tune("F:4 F:4"))
  pupil.play(" ", :pull, 100)
  pupil.play("F", :pull, 4000)
  pupil.play("", :pull, 20)
  expect pupil.lit() == "air"
  pupil.play("F", :pull, 1400)
  pupil.play("", :pull, 20)
  expect pupil.lit() == "done" and pupil.shown_breaths() == [none, none]
}

test "practicing from the middle leaves the breaths before it as they were planned" {
  plan = Pupil(:one_row, slow_tune("F:4 F:4 F:4")).lesson.ahead
  expect Lesson(plan, 2).shown().map(shown => shown.breath is not none) == [false, true, true]
}

// The ways that each row leaves for a note on the G/C box, worked out by hand.
table Wish  | typed: Str    | any_row: Str | outer: Str | inner: Str {
  free      | "C:2"         | "←D →R"      | "→R"       | "←D"
  pulled    | "C:3@pull"    | "→R"         | "→R"       | "→R"
  pushed    | "G:2@push"    | "←G ←Y"      | "←Y"       | "←G"
  keyed     | "G:3@push=Y"  | "←Y"         | "←Y"       | "←Y"
  off_row   | "F:2"         | "→F"         | "→F"       | "→F"
  with_bass | "G2+D"        | "←XT →ZD"    | "←XT"      | "→ZD"
  crossing  | "G+B@push=GU" | "←GU"        | "←GU"      | "←GU"
  split     | "F+A"         | "→FG →FU"    | "→FG →FU"  | "→FG"
}

type Wishes = List<Wish> where it.size <= 20

test "whatever she does, every move obeys her pins and her row" (
  row: RowChoice,
  wishes: Wishes,
  whims: List<Whim>,
) {
  wanted = wishes + Wish.all
  var pupil = Pupil(:g_c, slow_tune(wanted.map(wish => wish.typed).join(" ")), row: row)
  for whim in whims {
    pupil.frame(whim.hands(pupil.lesson.cue() else return), 10 * whim.frame)
    pupil.frame(Hands {}, 20)
    for i, shown in pupil.lesson.shown() {
      ways = match row {
        :any_row => wanted[i].any_row
        :outer => wanted[i].outer
        :inner => wanted[i].inner
      }

      way = "{shown.move.grip.direction.arrow}{shown.move.grip.caps().replace(" ", "")}"
      expect ways.words().list().has(way)
    }
  }
}
