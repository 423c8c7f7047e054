// A way to enter a tune without typing, which also shows the directions that have each note.
import icons { Icon }
import ../rules/grip { has_pitch }
import ../rules/notation { Length, Mark, ticks_per_beat }
import ../rules/note { Note }
import ../rules/tuning { Direction }
import ../state/book
import ../state/settings

const middle_c = 60

table Beats | label: Str | halves: Int {
  half      | "½"        | 1
  one       | "1"        | 2
  dotted    | "1½"       | 3
  two       | "2"        | 4
  three     | "3"        | 6
}

fn add(mark: Mark) { book.write(notation.with_mark(book.text, mark)) }

pub view Piano() {
  var beats = Beats.one
  live length: Length = @beats.halves * ticks_per_beat / 2

  <div class="piano">
    <div class="keys" role="group" aria-label="Add a note">
      for pitch in middle_c..middle_c + 24 {
        note = Note.at(pitch) else continue
        <PianoKey note={note} on.click={add(:notes([note], @length, none))}/>
      }
    </div>
    <div class="tools">
      <div class="segmented" role="group" aria-label="Beats in the next note">
        for choice in Beats.all {
          <button aria-pressed={choice == @beats} on.click={@beats = choice}>{choice.label}</button>
        }
      </div>
      <span class="muted">"beats"</span>
      <button on.click={add(:rest(@length))}>"Rest"</button>
      <button
        class="icon"
        aria-label="Remove the last note"
        disabled={book.text.is_blank()}
        on.click={book.write(notation.without_last_word(book.text))}
      >
        <Icon name={icons.delete}/>
      </button>
    </div>
  </div>
}

view PianoKey(note: Note, ...button) {
  live ways = Direction.all.filter(way => has_pitch(settings.box, note.pitch(), way))
  live availability = if @ways.is_empty() {
    "not on this box"
  } else {
    @ways.map(way => way.name).join(" or ")
  }

  <button
    class="plain key"
    class.black={note.accidental != :natural}
    aria-label="Add {note.name()}: {@availability}"
    title="Add {note.name()}: {@availability}"
    ...
  >
    for way in @ways { <span class="dot {way.name}"></span> }
    if note.accidental == :natural {
      if note.letter == :c { {note.name()} } else { {note.letter.title} }
    }
  </button>
}
