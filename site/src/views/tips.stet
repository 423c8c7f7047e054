// What a newcomer needs to know.

pub view Tips() {
  <footer>
    <div>
      <h2>"Two notes to a button"</h2>
      <p>
        "Your keyboard's rows are the box's rows. Drag the bellows harder to play louder, or hold ← or → "
        "for steady air. With only a mouse, click a button to latch it down."
      </p>
    </div>
    <div>
      <h2>"Air runs out"</h2>
      <p>
        "Loud notes and chords use the travel faster. Space opens the air valve, which moves the bellows "
        "without a note. Players call that a breath."
      </p>
    </div>
    <div>
      <h2>"The coach waits for you"</h2>
      <p>
        "In Practice, play what's lit, at your own pace. If you use too much air, the coach plans again. "
        "Select a note on the chart to start there, or to pin its fingering. Press Escape to stop."
      </p>
    </div>
  </footer>
}
