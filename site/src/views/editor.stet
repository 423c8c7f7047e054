// Where a tune is chosen or typed.
import ../rules/bellows { Loudness }
import ../rules/songs { Song }
import ../rules/tune { fastest, slowest }
import ../state/book
import ../state/pins
import ../state/rewrites
import ../state/settings
import ./piano { Piano }

pub view Editor() {
  <section id="editor" aria-label="The tune">
    <header>
      <h2>"The tune"</h2>
      if rewrites.can_restore {
        <button class="link" on.click={rewrites.restore()}>"Restore the original"</button>
      }
    </header>
    <div class="songs" role="group" aria-label="Tunes">
      for song in Song.all {
        <button class="small" aria-pressed={song == book.song} on.click={book.open(song)}>
          {song.title}
        </button>
      }
    </div>
    <div class="sheet">
      <Notes/>
      <Undo/>
      <Troubles/>
      <BrokenSlurs/>
    </div>
    <Legend/>
    <Piano/>
    <Manner/>
  </section>
}

view Notes() {
  var last_typed: Text? = none
  var edition = 0

  // The browser would undo and redo old typing on top of a text that the page has put in its place.
  // A new key gives a field with no history.
  task forget_typing {
    restart on book.text

    if @last_typed is some(typed) and typed != book.text {
      @last_typed = none
      @edition += 1
    }
  }

  <textarea
    key={@edition}
    aria-label="Notes"
    aria-describedby="notation"
    placeholder="Type some notes, such as C D E C | E F G:2, or pick them on the piano below, or paste a tune in ABC."
    spellcheck="false"
    autocapitalize="off"
    value={book.text}
    on.input={
      @last_typed = value
      book.write(value)
    }
    on.keydown.escape={Window.focus("instrument")}
  ></textarea>
}

view Undo() {
  if rewrites.undo_notice is some(notice) {
    <div class="undo">
      <p role="alert">{notice}</p>
      <button class="small" on.click={rewrites.undo()}>"Undo"</button>
    </div>
  }
}

view Troubles() {
  if not book.troubles.is_empty() {
    <div class="troubles" role="alert">
      <div class="reasons">
        for trouble in book.troubles { <p>{trouble}</p> }
      </div>
      <div class="offers">
        if rewrites.can_convert {
          <button class="small" on.click={rewrites.convert()}>"Convert it"</button>
        }
        if pins.has_unfit_pins {
          <button class="small" on.click={pins.remove_unfit_pins()}>
            "Remove the pins that don't fit"
          </button>
        }
        for remedy in book.remedies key remedy.label() {
          <button class="small" on.click={rewrites.apply(remedy)}>{remedy.label()}</button>
        }
      </div>
    </div>
  }
}

view BrokenSlurs() {
  plan = book.fingering else return
  first = plan.moves.find_where(move => move.breaks_slur()) else return

  <p class="broken-slurs" role="status">
    "Not every slur can be played in one breath. The coach breathes inside those that are dashed on "
    "the chart, first before note {first + 1}, {plan.moves[first].chord.name()}."
  </p>
}

view Legend() {
  <dl id="notation">
    <dt>"C"</dt><dd>"middle C"</dd>
    <dt>"F#5 Bb3"</dt><dd>"other octaves"</dd>
    <dt>"C+E"</dt><dd>"a chord"</dd>
    <dt>"G:2 G:1/2"</dt><dd>"length in beats"</dd>
    <dt>"-"</dt><dd>"a rest"</dd>
    <dt>"|"</dt><dd>"a bar line"</dd>
    <dt>"(C D E)"</dt><dd class="wide">"a slur, with no breath in it"</dd>
    <div>
      <dt>"A@pull"</dt><dd>"pins a direction"</dd>
      <dt>"G:2@push=Y"</dt><dd>"and keys"</dd>
    </div>
  </dl>
}

view Manner() {
  <div class="manner">
    <span>"Loudness"</span>
    <div class="segmented" role="group" aria-label="Loudness">
      for loudness in Loudness.all {
        <button
          aria-pressed={loudness == settings.loudness}
          on.click={settings.choose_loudness(loudness)}
        >
          {loudness.title}
        </button>
      }
    </div>
    <span id="tempo" tabindex="-1">"Tempo {book.tempo}"</span>

    // The slider keeps the arrow keys, which would otherwise work the bellows. After a drag it
    // gives them back, by moving the focus to its label, which is near enough not to scroll the
    // page.
    <input
      type="range"
      aria-label="Beats a minute"
      min={slowest}
      max={fastest}
      value={book.tempo}
      on.input={book.set_tempo(value)}
      on.keydown={if event.key.starts_with("Arrow") { event.stop_propagation() }}
      on.pointerup={Window.focus("tempo")}
    />
  </div>
}
