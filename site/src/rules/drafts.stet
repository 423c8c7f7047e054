// The tunes as they're saved in the browser, and the changes to them that can be undone.
import json { Json }
import ./songs { Song }
import ./tune { Tempo }
import ./tuning { RowChoice }

// Each song keeps its own changes, so that opening one never loses what was typed in another.
pub data Draft { song: Song, text: Text, tempo: Tempo, row: RowChoice = :any_row }
pub data Book { open: Song = :saints, drafts: List<Draft> = [] }
pub Book is Json

pub fn Book.draft(self, song: Song) -> Draft {
  @drafts.first_where(draft => draft.song == song)
    else Draft { song, text: song.text, tempo: song.tempo }
}

pub fn Book.keep(edit self, draft: Draft) {
  @drafts.retain(other => other.song != draft.song)
  @drafts.push(draft)
}

pub fn Book.write(edit self, song: Song, text: Str) { @keep(Draft { ..@draft(song), text }) }

// A change that the page has made to the whole of a song's text.
pub data Replacement { song: Song, before: Text, after: Text }

pub fn Book.replace(edit self, song: Song, text: Str) -> Replacement {
  claim result.song == song and result.before == old @draft(song).text
  claim result.after == text and @draft(song).text == text

  before = copy @draft(song).text
  @write(song, text)
  Replacement { song, before, after: text }
}

// `pinned` was made from `shown`, which is out of date in a tab that has missed another's edit.
pub fn Book.repin(edit self, song: Song, shown: Str, pinned: Str) -> Replacement? {
  claim match result {
    some(it) => it.song == song
      and it.before == shown
      and it.after == pinned
      and old @draft(song).text == shown
      and @draft(song).text == pinned
    none => identical(self, old self) and (pinned == shown or @draft(song).text != shown)
  }

  if pinned == shown or @draft(song).text != shown { return none }
  @replace(song, pinned)
}

pub fn Book.undo(edit self, replacement: Replacement) {
  // It gives back just the text that was replaced, and never overwrites a different one.
  spec draft = old @draft(replacement.song)
  claim if draft.text == replacement.after {
    @draft(replacement.song) == Draft { ..draft, text: replacement.before }
  } else {
    identical(self, old self)
  }

  claim every other: Song {
    other == replacement.song or @draft(other) == old @draft(other)
  }

  if @draft(replacement.song).text == replacement.after {
    @write(replacement.song, replacement.before)
  }
}
