# Push and Pull Squeezebox

A button accordion in a web page. Each button has one note on the push and another on the pull, and a coach plans your buttons, directions and breaths so that the air doesn't run out. The page synthesizes its own sound.

It's written in Stet, whose pages are experimental. It has been tried only in Chromium, and its sound needs https or localhost.

    stet run                          # serves the page
    stet prove --thorough             # proves the claims
    stet test --thorough --scripts    # runs the tests, which need Chromium and Python 3.10

## Playing

- **Buttons** are the keyboard's rows from Q and from A, with the basses from Z. A finger holds a button, and a mouse click latches it. Changing the box lets go of everything.
- **Bellows:** drag the picture left to push and right to pull. Dragging harder is louder. The finger that began a drag keeps it until it lifts, and other fingers on the picture do nothing. ← and → press steadily, at the chosen loudness. Space is the air valve.
- **Sound** starts at the first click, key or tap, by the browser's rule. If a note is played before that, or after a phone has stopped the sound, the advice asks for a tap until it starts.
- **A tune** can be chosen, picked out on the piano, or typed, as in `C D:1/2 F#5:2 | - C+E+G:3`. A `b` or `B` after a letter is a flat, and lengths are rounded to 48ths of a beat. It can have 600 notes, and is kept in the browser. If the box can't play it, the page says why, and offers another box, loudness or key, up to two octaves away, where one such change would do. Such a message takes its room from the notes, and scrolls if it's long, so the piano stays put.
- **ABC** can be pasted and converted, for one tune with one voice. A blank line after the first note ends the tune, and the ABC is refused if anything but comments and fields such as `W:` comes after that. Repeat signs and their endings are written out, and the tune is refused if a first ending has no repeat sign or a second has one. An accidental applies in every octave, to the end of its bar. It reads `[|` as `||`, `[K:D]` as a `K:D` line, `>`, `>>`, `<` and `<<`, and `(2` and `(3`, though not one of those two inside the other. Only `clef=treble` may follow a key. Ornaments, guitar chords and the tempo are left out. So are D.C., D.S., a coda, an order of parts and an octave shift, which the page names beside "Convert it". [Limits](#limits) says how it spots them.
- **Undo** is offered under the notes after Restore, Convert, a change of key, keeping a fingering, matching bars, or removing all pins or those that don't fit. It takes back the latest of those, and stays until the notes are edited or another tune is opened, in any tab, or the page is reloaded.
- **Listen** has the coach play its plan, as soon as the sound has loaded. A breath that has no rest to hide in holds up the tune for at most half a second.
- **Practice** lights each move and waits for you. The right note counts on any button, once it has had its time or its air, or if you let go after a third of that. A repeated note has to be played afresh, so while the last one is still sounding, the advice names the keys to let go of. If you stray, the coach plans again from where the bellows are.
- **The chart scrolls** in Listen and Practice to show the whole of the lit move, or its lit keys if the move is wider than the chart. Where there's room it shows the next move too, and then the two before. It glides, but jumps if the lit move is out of sight.
- **The played part of the chart** keeps each breath that you took while the valve was lit, and the summary counts it. Several in a row count as one, drawn as the last of them, and a slur with one inside it is dashed. A breath that you take unasked isn't shown, and nor is a lit one that you skip. Each note is drawn as the coach last planned it, at full length even if you cut it short. So after any of those the line jumps, and may seem to use more travel than there is. Notes before "Practice from here" keep their planned breaths, and Stop brings back the first plan.

The bellows are a simple model, in which air used is pressure × reeds × time. They hold six seconds of one note at medium loudness.

## Choosing a fingering

- **A pin** follows a note or chord and its length. `@push` or `@pull` fixes its direction, and `=` with one key for each note fixes its buttons too, as in `G:2@push=Y` or `C+E@push=DF`, in either case. A pitch that's written twice in a chord takes one key. A pin on a rest is a misprint, and so is one with the wrong number of keys, or with a key that no box has. The coach plans around the pins, in Listen and Practice too, where the right note still counts on any button. A pinned note has a pin on the chart, and pinned keys are square.
- **A pin doesn't fit** if the box has each of the chord's notes, but can't give them as pinned. There's then no fingering, and the page names those pins and offers to remove just them. A pin on a note that the box lacks isn't one of them. Another box, loudness or key leaves the pins as they are, and is offered only if they'd all fit.
- **Selecting a note** on the chart opens a panel with its ways on this box, whatever the row. A chord's are those that keep to one row as far as they can. Enter opens it too, and Escape closes it. Picking one pins it with its keys, and "Let the coach choose" removes its pin. Both are ordinary edits, so they stop Listen or Practice. "Practice from here" is there too.
- **"Finger matching bars like this"** pins the selected note's bar as the chart shows it, and puts those pins on each bar that has the same pitches, lengths and rests in the same order. A bar ends at `|` or at the end of a line. Spelling doesn't matter, so `C#` matches `Db4`, but `C+E` doesn't match `E+C`, and `- -` doesn't match `-:2`.
- **"Keep this fingering"** pins every note as the chart shows it, which during a practice includes the coach's changes.
- **"Remove all pins"** removes everything from each `@` to the end of its word, even in a tune with a misprint. A word ends at a space, a `|` or a bracket. It leaves ABC alone, which has no pins.
- **These controls change only pins.** One that's already right keeps its spelling, and a press that changes nothing offers no new Undo. In a tab that has missed another tab's edit, the first press only brings that edit in.
- **The row** is kept with each tune, and starts at Any row. With Outer or Inner, a note or chord that can be played on just that row and the basses, in its pinned direction if it has one, is played there. Any other is left to the coach, and pinned keys outrank the row.

## Slurs

- **Round brackets make a slur,** as in `(C D E)`, with or without spaces around them. It may hold notes, chords and rests, and cross bar lines and the ends of lines. A slur that's never closed, a `)` that closes nothing, a slur inside another and a slur with no note are misprints, and the message gives the line.
- **The coach takes no breath from a slur's first note to its last,** even if that means more breaths elsewhere, or other buttons. It may breathe in a rest that comes before the first note or after the last, and between two slurs that touch. The bellows may turn round inside a slur, and a slur of one note changes nothing.
- **A slur that can't be played in one breath is still fingered,** with as few breaths inside it as will do, and the page says so. The bellows' travel, the pins and the row all outrank a slur.
- **In Practice,** a breath before a slur stays lit until the slur has room, and lights up if you've used the air that the slur needs. If you run short inside a slur, the coach tries other buttons, and lights a breath there only if none would do. If you keep overshooting a mark, before a slur or inside one, it turns you round twice, and then lets you begin from wherever the note has room, on the push or the pull. So at most three breaths light before a note, and a fourth only if the third leaves it no room either way.
- **The chart** draws a slur from its first note to its last. A change of key keeps slurs on the same notes, and they make no difference to which bars match. ABC's slurs are left out when it's converted.
- **"Remove the last note"** keeps a slur's closing bracket, and removes both brackets with the slur's only note.

## Limits

- **Listen may miss short notes on a slow device.** It can pass over a note that's shorter than a frame, and it slows down below ten frames a second.
- **A fingering needn't be the best one.** It can have a breath that another opening would save, as in `C:2 D:5.5` on the one-row at tempo 60.
- **Practice may leave a slur no slack,** even a short one that comes near the end of the travel. Hold one of its notes too long, even by a frame if it's an exact fit, and the valve lights inside it, since a lit note always has room.
- **One slur over hundreds of very short notes is slow to plan,** if it ends in a note that takes the whole travel. That can take a second, and half a second for each new plan in Practice.
- **A chord may have five notes on one side,** which takes more fingers than a player has there.
- **Keys are named for a QWERTY keyboard.** On another layout, press the key that's in the same place. On a German one, "Hold Y" means Z.
- **During Listen and Practice the chart stops 40 notes ahead,** so a later note can't be selected until Stop.
- **No button lights up in a high-contrast theme** (forced colors). The advice and the chart still name the keys.
- **Undo is lost when you open another tune,** and with it the text that it would have brought back.
- **ABC's signs are spotted by their spelling.** A sign in quotes, or between `!` marks with no space in it, counts if it has one of these as whole words, in either case: D.C, DC, da capo, dacapo; D.S, DS, segno; coda, alcoda, dacoda; 8va, 8vb, 15ma, 15mb, octave. An order of parts is a `P:` of more than one character, before the first `K:`. A `V:` shifts the octave if it has an `octave=` other than 0, or a word that ends in `+8` or `-8`. Anything else gets no warning, such as "back to the top", `transpose=-12` or a `%%` line, and a remark that merely has one of those words does get one. A sign that isn't spotted may be read as notes, so a bare `D.C.` or `!D. C.!` adds a D and a C.

These are bugs that [the reviews](REVIEWS.md) found, and that are still there:

- **Brushing a slur's first note can move a breath into the slur.** If you then waste air in Practice, no breath lights before the slur, so long as that note has room.
- **"Remove the last note" can leave a misprint** if a slur's bracket has no space before it. `C(- D)` becomes `C-`.
- **The piano adds wrong notes to ABC that hasn't been converted.** E5 becomes `E4:5`, so convert it first.
- **Two rare ABC headers give a wrong tune, with no warning.** An `M:` just after `K:` can halve the unit of length, and a line of text before `K:`, such as the second line of an `H:`, is read as music if it spells notes.

## The rules, and how they're kept

The rules in these tables are proved. The proofs don't rule out a crash or a hang.

| The instrument | Where |
|-|-|
| A button sounds only its note for the way that the bellows are moving. Still bellows sound nothing, and nor does the air valve. | `squeeze` |
| More buttons use more travel in the same time, until the bellows get to where they're being moved. | `chords_use_more_travel` |
| The buttons and the valve are down just while a key, a finger or a latch holds them. The newer arrow key presses its own way, at the chosen loudness. | `Controls` |
| With a button down, a drag moves the bellows toward the hand and never past it, unless it's very slight or the travel has run out. | `bellows_follow_the_hand` |
| A harder drag never gives less pressure, and gives more between where friction ends and full pressure. | `harder_drags_are_louder` |

| The tune and its fingering | Where |
|-|-|
| In ABC, a blank line after a note ends the tune, and no line that's read after that changes it. | `Reader.read_line` |
| A tune that has been read keeps its notes, in order, with their lengths, their pins and the rests before them, whatever its slurs. Each length is rounded up to a millisecond. | `chords_of` |
| Undo gives back exactly the text that was replaced, and touches no other tune. If the tune's text is no longer what replaced it, Undo changes nothing. When it's offered is only tested. | `Book.replace`, `Book.undo` |
| Transposing moves every note by the same interval, and changes nothing else, not even a pin or a slur. It's refused only if a note would be outside C0 to B9. | `transposed` |
| A fingering has exactly the tune's notes, in order. Each move, made at the stated loudness, sounds its notes for their whole length within the travel. It begins where the last one ended, or with a breath from there. | `Plan`, `Plan.of` |
| Each move goes in its pin's direction, and is on its pin's keys. It's on just the chosen row and the basses, if those can give it as pinned. | `Plan`, `Plan.of`, `buttons_on` |
| A tune that has been read always gets a fingering, unless a note or chord isn't on the box in any one direction, can't be played as pinned, or needs more than the whole travel. The row and the slurs make no difference to that. | `Plan.of`, `can_play` |
| If a tune that has been read gets no fingering, there's always a reason. It lists exactly the notes that no button has. It also names each chord that can't be played though the box has its notes, with its pin if that doesn't fit. | `explain`, `missing_notes` |
| Each box, key or loudness that's offered would make the tune playable, with its pins. Something is offered whenever another box or loudness would do. | `remedies_for` |

| Pins | Where |
|-|-|
| A playable chord stays playable without its pin, or with any pin that fits. | `fitting_pins_do_no_harm` |
| The pin that's made from a way to play a chord fits the box, and allows no other direction or keys. | `a_kept_grip_stays` |
| Writing pins changes nothing in the text but pins, which run from an `@` to the end of its word. Removing them all leaves exactly the rest. Where a word ends, and that each pin goes on the right note, are only tested. | `with_pins`, `without_pins` |
| A change of pins isn't saved if the tune's text has changed meanwhile, as it may in another tab. | `Book.repin` |
| With no pin and on Any row, the coach considers every direction that a chord can be played in. | `allowed_grips` |

| Slurs | Where |
|-|-|
| No fingering of the tune, with the same box, loudness, pins and row, has fewer breaths inside slurs than the coach's. So if the chart and Listen can avoid them all, they do. Which notes a slur covers is only tested. | `Plan.of`, `keeps_slurs` |
| Once the coach has given up on a mark, it lights a breath there only if the note has no room on any buttons that the pin and the row allow. When it gives up is only tested. | `Plan.resumed_at` |
| Each new plan in Practice has the fewest too, from where the bellows are, unless the coach has given up on a mark that you keep overshooting. A plan takes each note to last exactly its length, so you can still be told to breathe inside a slur. | `Plan.resumed_at` |

| Listen and Practice | Where |
|-|-|
| Listen makes every move in order, for its whole length and at the plan's loudness. Only the lit chord ever sounds. The speaker is told what sounds once a frame, so you may not hear a note that's shorter than that. | `Recital.of`, `Recital.advance` |
| Its rests and breaths are silent. A breath gets the bellows to where the next chord starts, and holds up the tune for at most half a second. | `Recital`, `silence_before` |
| Planning again during a practice never drops, adds or changes a note or its pin. The new plan keeps within the travel too, and every move, played or not, obeys the pins and the row. | `Lesson`, `Lesson.hear`, `Plan.resumed_at` |
| A breath that you take while the valve is lit stays with its note for the rest of the practice, and a note that you've played shows no other. Which way and how far it's drawn are only tested. | `Lesson.hear`, `Lesson.shown`, `squeeze` |
| The light moves on by one chord, just when that chord has had its time or its air, or is let go after a third. Silence and wrong notes count for nothing, and nor does holding on to the chord before. | `Lesson.hear` |
| The coach knows when a repeated note has to be played afresh, which is just when holding it would get you no further. That the advice then says to let go is only tested. | `Lesson.hear`, `Lesson.is_held_over` |
| From where the bellows really are, a lit chord has room for what's left of it at the stated loudness, and a lit breath points toward its mark. | `Lesson.new`, `Lesson.hear` |
| The chart's scroll shows the whole of the lit move if that fits, and otherwise has what's lit in sight or centered. Measuring the moves and the chart is only tested. | `Sight.scroll` |
| A chord lights just its own buttons and direction, and a breath lights the valve and no button. | `Cue.controls` |

Apart from ABC's blank line, Undo and writing pins, the proofs don't cover reading your text, keys and mouse, or getting the answers to the screen and the speaker. These are only tested:

- Reading typed tunes, their pins, their slurs and ABC, naming what a conversion leaves out, and writing a transposed tune back into the editor.
- That a tune with no pins or slurs is fingered as it was before the page had them. The tests compare three songs, and for slurs, 150 generated tunes too.
- Which bars match, which pins each control writes or removes, and that a single note's ways are all listed.
- What a note is called, and which notes each box has. The tests spell out all four boxes, and play every key of each.
- That the page passes the right box, loudness, tempo, row and position to those rules, and shows their answers. That includes the keys, the mouse and touch, and which finger has the drag.
- That a reason says why each chord is at fault, that another key is found where one would do, and that the key or loudness on offer is the nearest one.
- That the search ends without a panic, and picks sensible places to breathe. It doesn't always find the best fingering.
- When Practice plans again, and when it gives up on a mark. So it isn't proved that someone who follows the lights reaches the end, or breathes before a slur. The tests follow the lights of generated tunes to the end, up to half a second late.
- That no message or control for pins or slurs moves the piano, in windows from 360 pixels wide, and that Undo covers no control.
- The synthesizer's pitch and loudness. A note fades out within a tenth of a second of the bellows stopping, so that it doesn't click.
- That the speaker gets those notes and silences. The scripts in test/ play the built page in Chromium, record its output, and check its notes, silences, loudness and repeated notes. They also start it by touch and on a stalled network, and check that an unheard note asks for a tap.

Those scripts can name only notes that last about half a second, around middle C. They can't judge its tone.

Indexes, overflow and ranges such as a `Position`'s are checked at run time, wherever the compiler can't prove them.

## The code

In site/src, rules/ has the instrument, the planner and the synthesizer as plain functions, and abc/ reads ABC. state/ has the page's vars, and views/ draws them. test/listening has what the scripts use to work the page and to hear it.

Of Stet's parts, it uses the look, icons, toasts and the menus' popover. A selected note has a popover and not a menu, which would close at each pick. Undo isn't a toast, which would cover the controls for as long as it stayed. The page leaves out shortcuts, which hears presses but not held keys; tabs, whose arrow keys are needed for the bellows; and tooltips, whose hints would open over the chart and the piano as the pointer crosses them.
