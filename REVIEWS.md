# Reviews

Bugs 1, 4, 5 and 6 have since been mended, and the owner has decided that the page stays as it is for each question. README.md gives those, and bugs 2, 3, 7 and 8, as [limits](README.md#limits).

## 2027-01-08, after slurs

Unless it says otherwise, each case is My own tune, G/C, medium, tempo 60 and Any row, and was seen in the built page in Chromium. "Following the lights 0.3 s late" means holding just the lit keys, and letting go of them 0.3 s after the light changes.

### Bugs, worst first

**1. Practice can turn a learner round for ever before a slur.**
- Input: `F:5 (C:2 C:5)`. Press Practice, and follow the lights 0.3 s late. Or `B:3 (B D:3)` on D/G at loud, 0.2 s late.
- Right answer: README.md says that if you keep overshooting the mark before a slur, the coach "turns you round twice, and then lets you begin from wherever the first note has room". The slur's first note has room at every position here, on the push or on the pull.
- What it did: it lit 30 breaths in a row before the slur, pushing and pulling by turns, and was still asking when I stopped. The slur's first note was never lit when the bellows came to rest. She gets on only by letting go sooner or ignoring the lights. Without the brackets, the same learner finishes both tunes, with one breath and with two.
- A milder case: `F:5 (C:2 C:4)`, 0.25 s late, is turned round three times.

**2. A brush of a slur's first note moves the breath from before the slur to inside it.**
- Input: `(F:2 F:2)`. Press Practice. Hold F and → for 0.1 s, and then the wrong key, G and →, for 2.5 s. The bellows are 43% open, and the slur needs 67% of the travel. Then follow the lights.
- Right answer: a breath lights before the first F, which is still the lit note. README.md says that a breath before a slur "lights up if you've used the air that the slur needs". It does so if the 0.1 s brush is left out.
- What it did: it kept "Hold F and pull" lit, and the chart showed no breath, though the two notes no longer fitted. It then lit the valve between them.

**3. "Remove the last note" can turn a good tune into a misprint.**
- Input: `C(- D)`, and press "Remove the last note".
- Right answer: a C and then a rest, as `C (- D)` gives. A bracket needs no spaces around it, and the button "removes both brackets with the slur's only note".
- What it did: the text became `C-`, with "“C-” isn't a note" and no fingering. `C:2(-:2 D)` becomes `C:2-:2`.

### For the owner to decide

README.md names each of these gaps. I tried them, and they could hurt a learner.

- **Even a short slur can get a breath inside it in Practice,** from someone who plays just what's lit. The coach leaves no slack for letting go late. `F:4 (F F)` at tempo 64, followed 0.25 s late, lit the valve inside the slur in three runs of three. That slur takes under a third of the travel, and a breath before it would have saved it. The ticket's own Silent Night slur (case 5) has almost nothing to spare at 0.2 to 0.3 s late, and broke in one run of twelve. Should the coach breathe before a slur that only just fits?
- **Undo is lost on a look at another tune.** Edit Silent Night, press "Restore the original", open another tune and come back. The edit is gone for good.
- **Some ABC converts to another tune with no warning.** `V:1 transpose=-12` and `"back to the top"` are dropped, and `C!D. C.!E` gains two notes, as `C4 D4 C4 E4`.
- **Listen skips notes on a slow device.** With 90 ms frames, 12 of 16 quarter-beat notes at tempo 200 showed as sounding.
- **A fingering may need five fingers on one side,** as `C+E+G+C5+E5` does, or have a needless breath, as `C:2 D:5.5` does on the one-row.

### Tried, with no bug

- 880 random tunes with slurs, pins, rows and chords, on all four boxes, typed into the page and checked against a separate model. The keys gave the notes, the travel sufficed, and the breaths inside slurs were the fewest possible. On about a quarter of them, Keep and Undo changed only pins.
- About 17,000 simulated practices of random tunes, up to 0.5 s late. There was no panic, and only bug 1 kept a learner from the end.
- The slur misprints, odd brackets, a byte order mark, slurs in ABC, a change of key, matching bars across slurs, a reload, Listen through a slurred rest, and a phone's width.
- A tab that was frozen, or left and returned to, while another tab edited. Escape in a note's panel during Practice, and the keys after the focused button has gone.
- 600 notes under one slur or 300, 600 five-note chords, and 50,000 rests. The slowest, README.md's worst case, took 1.3 s.

I didn't listen to the sound, or try touch.

## 2027-01-08, second review: touch, the mouse, sound, the chart and ABC

The code is the same as above, and so are the defaults. Everything was seen in the built page in Chromium, with phones and touch emulated. The bugs above haven't been mended, so these are numbered on from them.

### Bugs, worst first

**4. Practice rubs out each breath once it's taken, and ends by showing a fingering that can't be played.**
- Input: `F:2 F:2 | F F:2`. Press Practice, and follow the lights to the end, taking the one breath.
- Right answer: the chart still has the breath at the bar line, and the summary says "1 breath". SPEC.md says that a fingering stays within the travel, and the summary's notes and reversals count the whole tune.
- What it did: beside "Well played!", it said "4 notes · 0 reversals · 0 breaths". The chart showed seven seconds of pulling with no breath, on bellows that hold six. Silent Night, as it comes, ended with "0 breaths" after five were lit and taken. Stop brings back the first plan.
- With `(F:4 F:4)`, the slur turned from dashed to solid after the breath inside it. The page still said that the coach "breathes inside those that are dashed".

**5. On a phone, the chart leaves the lit note out of sight.**
- Input: at 390 by 844, practice `C:4 D:4 E:4 F:4 G:4`, and play the first two notes. Or at 360 by 740, listen to Silent Night as it comes.
- Right answer: the lit move is in sight. SPEC.md has the page light each move as she reaches it, and the chart scrolls by itself for that.
- What it did: the chart showed just the two notes that were over, with 1% of the lit one and nothing of what came next. It did so for each note from the third on. In Silent Night the tenth chord was wholly hidden for as long as it sounded, and three were at tempo 60. The buttons still lit.

**6. A second finger that brushes the picture kills the drag.**
- Input: on a touch screen, hold the D button, and drag the picture to the right, so that D4 sounds. Touch the picture with another finger, lift that one, and go on dragging with the first.
- Right answer: D4 goes on, since the finger that's dragging never left the picture. Without the brush, the same drag opened the bellows to 93%.
- What it did: the note stopped at 54%, and the moving finger did nothing more. The advice was "Still bellows make no sound. Drag them".

**7. The piano adds the wrong note to ABC that hasn't been converted yet.**
- Input: the lines `X:1`, `L:1/4`, `K:C` and `CD|`. With one beat chosen, pick E5 and G4 on the piano, and press "Convert it".
- Right answer: `C4 D4 | E5 G4`, or a piano that refuses until the tune is converted.
- What it did: it gave `C4 D4 | E4:5 G4:4`, with no warning. E5 is an octave low, and both lengths are wrong.

**8. Some rare ABC headers give a wrong tune, with no warning.**
- Input: the lines `X:1`, `M:4/4`, `K:C`, `M:2/4` and `CD`. It gave `C4:1/4 D4:1/4`. The right answer is `C4:1/2 D4:1/2`, since in ABC only the header's meter sets the unit of length.
- Input: the lines `X:1`, `T:A`, `H:Learned from`, `Dad`, `K:C` and `CD`. It put "Dad" at the start of the tune, as `D4:1/2 A5:1/2 D5:1/2`. The right answer is just the C and the D, or a refusal, since ABC's music begins after `K:`.

### For the owner to decide

- **The keys are named for a QWERTY keyboard, and the page doesn't say so.** On a German one, a learner who's told "Hold Y and push ← for G4" presses her Y and gets the bass C2. Should the names follow her keyboard?
- **During Practice the chart stops 40 notes ahead,** so a later note can't be selected for "Practice from here" until Stop. It drew 40 of 120, with no sign of the rest.
- **In a high-contrast theme (forced colors), no button lights up.** The advice and the chart still name the keys.
- **A D.C. with no quotes becomes two notes.** `CD|EF| D.C.` converts to `C4 D4 | E4 F4 | D4 C4`. README.md says only that such a sign gets no warning.

### Tried, with no bug

- The recorded sound of every note on all four boxes, for its pitch and length. Repeated notes were each struck, down to a sixth of a beat at tempo 200. At an eighth of a beat, some ran together.
- Whole practices by touch alone, and of four songs by mouse alone, with gentle and hard drags. A long press, a double tap, a finger that slides off its button, and a pen.
- "Keep this fingering" on the songs, in 30 mixes of box and tempo. No button or breath moved.
- Double clicks on Convert, a change of key and removing unfit pins. Storage that's full or blocked, Back during Listen, and typing through an input method.
- About 60 odd pieces of ABC, with ties, repeats, endings and fields, and 25 odd typed tunes. A 490 KB tune book was refused in about a second, and Listen kept its frame rate with 600 notes.
- About 4,500 random clicks, keys and edits, with no script error.

I didn't try a real phone or another browser, or judge the tone.
