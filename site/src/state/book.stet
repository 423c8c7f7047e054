// The tune that's open, and the coach's plan for it.
import json { Json }
import storage
import ../rules/notation { Mark, Misprint }
import ../rules/obstacle
import ../rules/plan { Plan }
import ../rules/songs { Song }
import ../rules/tune { Tempo, chords_of }
import ./settings

// Each song keeps its own changes, so that opening one never loses what was typed in another.
data Draft { song: Song, text: Text, tempo: Tempo }
data Book { open: Song = :saints, drafts: List<Draft> = [] }
Book is Json

fn Book.draft(self, song: Song) -> Draft {
  @drafts.first_where(draft => draft.song == song)
    else Draft { song, text: song.text, tempo: song.tempo }
}

fn Book.keep(edit self, draft: Draft) {
  @drafts.retain(other => other.song != draft.song)
  @drafts.push(draft)
}

data Reading { marks: List<Mark> = [], misprint: Misprint? = none }

fn reading_of(typed: Str) -> Reading {
  marks = notation.parse(typed) catch misprint { return Reading { misprint } }
  Reading { marks }
}

live saved = storage.slot("tunes", Book {})
live reading = reading_of(@text)

pub live song = @saved.value.open
pub live text = @saved.value.draft(@song).text
pub live tempo = @saved.value.draft(@song).tempo
pub live chords = chords_of(@reading.marks, @tempo)
pub live fingering = Plan.of(settings.box, @chords, settings.loudness)

pub live troubles: List<Text> = if @reading.misprint is some(misprint) {
  [misprint.message()]
} else {
  obstacle.explain(settings.box, @chords, settings.loudness)
}

pub fn open(chosen: Song) { @saved.change(it => it.open = chosen) }

pub fn write(typed: Str) {
  @saved.change(it => it.keep(Draft { ..it.draft(it.open), text: typed }))
}

pub fn set_tempo(chosen: Tempo) {
  @saved.change(it => it.keep(Draft { ..it.draft(it.open), tempo: chosen }))
}
