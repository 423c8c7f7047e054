// The coach's plan for the tune.
import icons { Icon }
import ../rules/shown { ShownMove, breaths, reversals }
import ../rules/tuning { RowChoice }
import ../state/book
import ../state/pins
import ../state/player
import ../state/settings
import ../state/speaker
import ./chart { Chart }

pub view Coach() {
  <section id="coach" aria-label="The coach">
    <Fingering/>
    <Choices/>
  </section>
}

view Fingering() {
  <div id="plan">
    if not player.shown.is_empty() {
      <header>
        <h2>{book.song.title}</h2>
        <p id="summary">{summary(player.shown)}</p>
        <Transport/>
      </header>
      <Chart
        key={book.song}
        moves={player.shown}
        cue={player.cue}
        on.practice={practice(value)}
        percent_played={player.percent_played}
      />
    } else if book.troubles.is_empty() {
      <p class="waiting">"Enter a tune, and the coach will plan its pushes, pulls and breaths."</p>
    } else {
      <p class="waiting">"The coach can't plan this tune yet. The reason is under its notes."</p>
    }
  </div>
}

// These are there even without a fingering, so that they never move the piano.
view Choices() {
  <div class="choices">
    <div class="segmented" role="group" aria-label="Row">
      for row in RowChoice.all {
        <button aria-pressed={row == book.row} on.click={book.set_row(row)}>{row.title}</button>
      }
    </div>
    <div class="pins">
      <button disabled={player.shown.is_empty()} on.click={pins.keep_fingering(player.moves())}>
        <Icon name={icons.pin}/>"Keep this fingering"
      </button>
      <button class="ghost" disabled={not pins.has_pins} on.click={pins.remove_all_pins()}>
        "Remove all pins"
      </button>
    </div>
  </div>
}

view Transport() {
  <div class="transport">
    <button class="ghost" disabled={player.mode is :free} on.click={player.stop()}>
      <Icon name={icons.square}/>"Stop"
    </button>
    <button on.click={listen()}><Icon name={icons.play}/>"Listen"</button>
    <button class="primary" on.click={practice(0)}><Icon name={icons.lightbulb}/>"Practice"</button>
  </div>
}

fn listen() {
  get_ready()
  player.listen()
}

fn practice(first: Size) {
  get_ready()
  player.practice(first)
}

fn get_ready() {
  speaker.wake()
  Window.scroll_into_view("instrument")
}

fn summary(moves: [ShownMove]) -> Text {
  [
    moves.size.with_noun("note", "notes"),
    reversals(moves).with_noun("reversal", "reversals"),
    breaths(moves).with_noun("breath", "breaths"),
    settings.loudness.name,
  ].join(" · ")
}
