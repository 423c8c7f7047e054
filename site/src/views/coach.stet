// The coach's plan for the tune.
import icons { Icon }
import ../rules/plan { Plan }
import ../state/book
import ../state/player
import ./chart { Chart }

pub view Coach() {
  <section id="coach" aria-label="The coach">
    if book.fingering is some(plan) and not plan.moves.is_empty() {
      <header>
        <h2>{book.song.title}</h2>
        <p id="summary">{summary(plan)}</p>
        <Transport/>
      </header>
      <Chart moves={plan.moves} cue={player.cue}/>
    } else if book.troubles.is_empty() {
      <p class="waiting">"Enter a tune, and the coach will plan its pushes, pulls and breaths."</p>
    } else {
      <p class="waiting">"The coach can't plan this tune yet. The reason is under its notes."</p>
    }
  </section>
}

view Transport() {
  <div class="transport">
    <button class="ghost" disabled={player.mode is :free} on.click={player.stop()}>
      <Icon name={icons.square}/>"Stop"
    </button>
    <button on.click={player.listen()}><Icon name={icons.play}/>"Listen"</button>
  </div>
}

fn summary(plan: Plan) -> Text {
  [
    plan.moves.size.with_noun("note", "notes"),
    plan.reversals().with_noun("reversal", "reversals"),
    plan.breaths().with_noun("breath", "breaths"),
    plan.loudness.name,
  ].join(" · ")
}
