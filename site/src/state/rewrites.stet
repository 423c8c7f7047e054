// The controls that replace the whole of a tune's text, and the Undo that's offered afterwards.
import ../rules/drafts { Replacement }
import ../rules/notation
import ../rules/remedy { Remedy }
import ./book
import ./settings

data Offer { replacement: Replacement, notice: Text }

var undoable: Offer? = none

pub live undo_notice: Text? = @undoable?.notice
pub live can_restore = book.song != :own and book.text != book.song.text
pub live can_convert = book.reading is :convertible(_, _)

pub fn offer_undo(replacement: Replacement, notice: Str) {
  @undoable = Offer { replacement, notice }
}

pub fn undo() {
  taken = @undoable.take() else return
  book.undo(taken.replacement)
}

// An edit or another tune ends the offer, whether it comes from this tab or another.
task withdraw_undo {
  restart on book.song, book.text

  if @undoable?.replacement.song != book.song or @undoable?.replacement.after != book.text {
    @undoable = none
  }
}

fn rewrite(text: Str, notice: Str) { offer_undo(book.replace_text(text), notice) }

pub fn restore() { rewrite(book.song.text, "The original notes are back.") }

pub fn convert() {
  :convertible(converted, _) = book.reading else return
  rewrite(converted, "Converted, with repeats written out and ornaments left out.")
}

pub fn apply(remedy: Remedy) {
  match remedy {
    :soften(loudness) => settings.choose_loudness(loudness)
    :change_box(tuning) => settings.choose_tuning(tuning)
    :transpose(semitones) => {
      moved = notation.transposed(book.marks, semitones) else return
      rewrite(notation.print(moved), "The tune is in a new key.")
    }
  }
}
