// The tune that's open, and the coach's plan for it.
import json { Json }
import storage
import ../abc/abc
import ../rules/bars { pins_for_matching_bars }
import ../rules/move { Move }
import ../rules/notation { Mark }
import ../rules/obstacle { has_unfit_pin }
import ../rules/pin { Pin }
import ../rules/pinning { with_pins, without_pins }
import ../rules/plan { Plan }
import ../rules/reading { Reading }
import ../rules/remedy { Remedy, remedies_for }
import ../rules/songs { Song }
import ../rules/tune { Tempo, chords_of }
import ../rules/tuning { RowChoice }
import ./settings

// Each song keeps its own changes, so that opening one never loses what was typed in another.
data Draft { song: Song, text: Text, tempo: Tempo, row: RowChoice = :any_row }
data Book { open: Song = :saints, drafts: List<Draft> = [] }
Book is Json

fn Book.draft(self, song: Song) -> Draft {
  @drafts.first_where(draft => draft.song == song)
    else Draft { song, text: song.text, tempo: song.tempo }
}

fn Book.keep(edit self, draft: Draft) {
  @drafts.retain(other => other.song != draft.song)
  @drafts.push(draft)
}

fn Book.write(edit self, song: Song, text: Str) { @keep(Draft { ..@draft(song), text }) }

// A change that the page has made to the whole of a song's text.
data Replacement { song: Song, before: Text, after: Text, notice: Text }

fn Book.replace(edit self, song: Song, text: Str, notice: Str) -> Replacement {
  claim result.song == song and result.before == old @draft(song).text
  claim result.after == text and @draft(song).text == text

  before = copy @draft(song).text
  @write(song, text)
  Replacement { song, before, after: text, notice }
}

// `pinned` was made from `shown`, which is out of date in a tab that has missed another's edit.
fn Book.repin(edit self, song: Song, shown: Str, pinned: Str, notice: Str) -> Replacement? {
  claim match result {
    some(it) => it.song == song
      and it.before == shown
      and it.after == pinned
      and old @draft(song).text == shown
      and @draft(song).text == pinned
    none => identical(self, old self) and (pinned == shown or @draft(song).text != shown)
  }

  if pinned == shown or @draft(song).text != shown { return none }
  @replace(song, pinned, notice)
}

fn Book.undo(edit self, replacement: Replacement) {
  // It gives back just the text that was replaced, and never overwrites a different one.
  spec draft = old @draft(replacement.song)
  claim if draft.text == replacement.after {
    @draft(replacement.song) == Draft { ..draft, text: replacement.before }
  } else {
    identical(self, old self)
  }

  claim every other: Song {
    other == replacement.song or @draft(other) == old @draft(other)
  }

  if @draft(replacement.song).text == replacement.after {
    @write(replacement.song, replacement.before)
  }
}

const needs_converting = "This is in ABC, and has to be converted."

var undoable: Replacement? = none

live saved = storage.slot("tunes", Book {})
live reading = Reading.of(@text)
live marks: List<Mark> = if @reading is :tune(read) { read } else { [] }

pub live song = @saved.value.open
pub live text = @saved.value.draft(@song).text
pub live tempo = @saved.value.draft(@song).tempo
pub live row = @saved.value.draft(@song).row
pub live chords = chords_of(@marks, @tempo)
pub live fingering = Plan.of(settings.box, @chords, settings.loudness, row: @row)
pub live remedies = remedies_for(@marks, @tempo, settings.tuning, settings.loudness)
pub live can_convert = @reading is :convertible(_, _)
pub live undo_notice: Text? = @undoable?.notice
pub live can_restore = @song != :own and @text != @song.text
pub live has_pins = @text.has('@') and not abc.is_abc(@text)
pub live has_unfit_pins = @chords.any(chord => has_unfit_pin(settings.box, chord))

// Why there's no fingering.
pub live troubles: List<Text> = match @reading {
  :tune(_) => obstacle.explain(settings.box, @chords, settings.loudness)
  :convertible(_, none) => [needs_converting]
  :convertible(_, some(warning)) => [needs_converting, warning]
  :refused(reason) => [reason]
}

pub fn open(chosen: Song) { @saved.change(it => it.open = chosen) }

pub fn write(typed: Str) { @saved.change(it => it.write(it.open, typed)) }

fn rewrite(replacement: Str, notice: Str) {
  shown = @song
  @undoable = @saved.change(it => it.replace(shown, replacement, notice))
}

pub fn undo() {
  replacement = @undoable.take() else return
  @saved.change(it => it.undo(replacement))
}

// An edit or another tune ends the offer, whether it comes from this tab or another.
task withdraw_undo {
  restart on @song, @text

  if @undoable?.song != @song or @undoable?.after != @text { @undoable = none }
}

pub fn set_tempo(chosen: Tempo) {
  @saved.change(it => it.keep(Draft { ..it.draft(it.open), tempo: chosen }))
}

pub fn set_row(chosen: RowChoice) {
  @saved.change(it => it.keep(Draft { ..it.draft(it.open), row: chosen }))
}

pub fn restore() { rewrite(@song.text, "The original notes are back.") }

pub fn convert() {
  :convertible(converted, _) = @reading else return
  rewrite(converted, "Converted, with repeats written out and ornaments left out.")
}

pub fn apply(remedy: Remedy) {
  match remedy {
    :soften(loudness) => settings.choose_loudness(loudness)
    :change_box(tuning) => settings.choose_tuning(tuning)
    :transpose(semitones) => {
      moved = notation.transposed(@marks, semitones) else return
      rewrite(notation.print(moved), "The tune is in a new key.")
    }
  }
}

fn repin(pinned: Str, notice: Str) {
  (shown_song, shown_text) = (@song, copy @text)
  @undoable = @saved.change(it => it.repin(shown_song, shown_text, pinned, notice)) else return
}

pub fn remove_all_pins() { repin(without_pins(@text), "All the pins are gone.") }

pub fn remove_unfit_pins() {
  pins = @chords.map(chord => if has_unfit_pin(settings.box, chord) { none } else { chord.pin })
  repin(with_pins(@text, pins), "The pins that didn't fit are gone.")
}

// `shown` is the fingering on the chart, which a practice may have changed.
pub fn keep_fingering(shown: [Move]) {
  repin(with_pins(@text, shown.map(move => some(move.grip.pin()))), "Every note is pinned.")
}

pub fn finger_matching_bars(shown: [Move], selected: Size) {
  pins = pins_for_matching_bars(@marks, shown.map(move => move.grip.pin()), selected)
  repin(with_pins(@text, pins), "That bar and any like it are pinned.")
}

// This is an ordinary edit, with no Undo.
pub fn set_pin(index: Size, pin: Pin?) {
  var pins = @chords.map(chord => chord.pin)
  pins[index] = pin
  (shown_song, shown_text, pinned) = (@song, copy @text, with_pins(@text, pins))
  _ = @saved.change(it => it.repin(shown_song, shown_text, pinned, ""))
}
