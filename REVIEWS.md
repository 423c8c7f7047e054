# Reviews

## 2027-01-08, after slurs

Unless it says otherwise, each case is My own tune, G/C, medium, tempo 60 and Any row, and was seen in the built page in Chromium. "Following the lights 0.3 s late" means holding just the lit keys, and letting go of them 0.3 s after the light changes.

### Bugs, worst first

**1. Practice can turn a learner round for ever before a slur.**
- Input: `F:5 (C:2 C:5)`. Press Practice, and follow the lights 0.3 s late. Or `B:3 (B D:3)` on D/G at loud, 0.2 s late.
- Right answer: README.md says that if you keep overshooting the mark before a slur, the coach "turns you round twice, and then lets you begin from wherever the first note has room". The slur's first note has room at every position here, on the push or on the pull.
- What it did: it lit 30 breaths in a row before the slur, pushing and pulling by turns, and was still asking when I stopped. The slur's first note was never lit when the bellows came to rest. She gets on only by letting go sooner or ignoring the lights. Without the brackets, the same learner finishes both tunes, with one breath and with two.
- A milder case: `F:5 (C:2 C:4)`, 0.25 s late, is turned round three times.

**2. A brush of a slur's first note moves the breath from before the slur to inside it.**
- Input: `(F:2 F:2)`. Press Practice. Hold F and → for 0.1 s, and then the wrong key, G and →, for 2.5 s. The bellows are 43% open, and the slur needs 67% of the travel. Then follow the lights.
- Right answer: a breath lights before the first F, which is still the lit note. README.md says that a breath before a slur "lights up if you've used the air that the slur needs". It does so if the 0.1 s brush is left out.
- What it did: it kept "Hold F and pull" lit, and the chart showed no breath, though the two notes no longer fitted. It then lit the valve between them.

**3. "Remove the last note" can turn a good tune into a misprint.**
- Input: `C(- D)`, and press "Remove the last note".
- Right answer: a C and then a rest, as `C (- D)` gives. A bracket needs no spaces around it, and the button "removes both brackets with the slur's only note".
- What it did: the text became `C-`, with "“C-” isn't a note" and no fingering. `C:2(-:2 D)` becomes `C:2-:2`.

### For the owner to decide

README.md names each of these gaps. I tried them, and they could hurt a learner.

- **Even a short slur can get a breath inside it in Practice,** from someone who plays just what's lit. The coach leaves no slack for letting go late. `F:4 (F F)` at tempo 64, followed 0.25 s late, lit the valve inside the slur in three runs of three. That slur takes under a third of the travel, and a breath before it would have saved it. The ticket's own Silent Night slur (case 5) has almost nothing to spare at 0.2 to 0.3 s late, and broke in one run of twelve. Should the coach breathe before a slur that only just fits?
- **Undo is lost on a look at another tune.** Edit Silent Night, press "Restore the original", open another tune and come back. The edit is gone for good.
- **Some ABC converts to another tune with no warning.** `V:1 transpose=-12` and `"back to the top"` are dropped, and `C!D. C.!E` gains two notes, as `C4 D4 C4 E4`.
- **Listen skips notes on a slow device.** With 90 ms frames, 12 of 16 quarter-beat notes at tempo 200 showed as sounding.
- **A fingering may need five fingers on one side,** as `C+E+G+C5+E5` does, or have a needless breath, as `C:2 D:5.5` does on the one-row.

### Tried, with no bug

- 880 random tunes with slurs, pins, rows and chords, on all four boxes, typed into the page and checked against a separate model. The keys gave the notes, the travel sufficed, and the breaths inside slurs were the fewest possible. On about a quarter of them, Keep and Undo changed only pins.
- About 17,000 simulated practices of random tunes, up to 0.5 s late. There was no panic, and only bug 1 kept a learner from the end.
- The slur misprints, odd brackets, a byte order mark, slurs in ABC, a change of key, matching bars across slurs, a reload, Listen through a slurred rest, and a phone's width.
- A tab that was frozen, or left and returned to, while another tab edited. Escape in a note's panel during Practice, and the keys after the focused button has gone.
- 600 notes under one slur or 300, 600 five-note chords, and 50,000 rests. The slowest, README.md's worst case, took 1.3 s.

I didn't listen to the sound, or try touch.
