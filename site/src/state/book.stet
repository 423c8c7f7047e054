// The tune that's open, and the coach's plan for it.
import storage
import ../rules/drafts { Book, Draft, Replacement }
import ../rules/notation { Mark }
import ../rules/obstacle
import ../rules/plan { Plan }
import ../rules/reading { Reading }
import ../rules/remedy { remedies_for }
import ../rules/songs { Song }
import ../rules/tune { Tempo, chords_of }
import ../rules/tuning { RowChoice }
import ./settings

const needs_converting = "This is in ABC, and has to be converted."

live saved = storage.slot("tunes", Book {})

pub live song = @saved.value.open
pub live text = @saved.value.draft(@song).text
pub live tempo = @saved.value.draft(@song).tempo
pub live row = @saved.value.draft(@song).row
pub live reading = Reading.of(@text)
pub live marks: List<Mark> = if @reading is :tune(read) { read } else { [] }
pub live chords = chords_of(@marks, @tempo)
pub live fingering = Plan.of(settings.box, @chords, settings.loudness, row: @row)
pub live remedies = remedies_for(@marks, @tempo, settings.tuning, settings.loudness)

// Why there's no fingering.
pub live troubles: List<Text> = match @reading {
  :tune(_) => obstacle.explain(settings.box, @chords, settings.loudness)
  :convertible(_, none) => [needs_converting]
  :convertible(_, some(warning)) => [needs_converting, warning]
  :refused(reason) => [reason]
}

pub fn open(chosen: Song) { @saved.change(it => it.open = chosen) }

pub fn write(typed: Str) { @saved.change(it => it.write(it.open, typed)) }

pub fn set_tempo(chosen: Tempo) {
  @saved.change(it => it.keep(Draft { ..it.draft(it.open), tempo: chosen }))
}

pub fn set_row(chosen: RowChoice) {
  @saved.change(it => it.keep(Draft { ..it.draft(it.open), row: chosen }))
}

pub fn replace_text(replacement: Str) -> Replacement {
  shown = @song
  @saved.change(it => it.replace(shown, replacement))
}

// Gives none if that changes nothing, or if another tab has changed the text meanwhile.
pub fn repin(pinned: Str) -> Replacement? {
  (shown_song, shown_text) = (@song, copy @text)
  @saved.change(it => it.repin(shown_song, shown_text, pinned))
}

pub fn undo(replacement: Replacement) { @saved.change(it => it.undo(replacement)) }
