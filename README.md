# Push and Pull Squeezebox

This web page teaches you to play a button accordion. Each button has one note when you push the bellows and another when you pull them, and the air soon runs out if you keep going one way. Give the page a tune, and its coach plans your buttons, your directions and your *breaths*, which move the bellows silently with the air valve. That plan is a *fingering*. The coach can play it to you, or light each move while you practice.

## Your first tune

**Start the page** with `stet run`, and open the address that it prints. The page is written in Stet, whose pages are experimental, and it has been tried only in Chromium. It synthesizes its own sound, which needs https or localhost.

**Play a note.** Hold the D key and ←, which pushes the bellows and sounds middle C. With → the same key gives the D above it. Space is the air valve.

**Type a tune.** Leave the box on G/C and the loudness on Medium. Press "My own tune", slide the tempo to 60, and type this:

    C E G | (F:2 F:2) F:3

A letter is a note of one beat, and `:2` makes it last two. A `|` is a bar line. The brackets make a *slur*, whose notes are to be played with no breath between them.

**Read the chart.** The summary says "6 notes · 1 reversal · 1 breath · medium". A reversal is a change between pushing and pulling. Each move on the chart has a direction, a key on your keyboard, and the note that they give:

    Push   Push   Push   Pull   Pull   Air ←    Pull
    D      F      G      F      F      Space    F
    C4     E4     G4     F4     F4     to 15%   F4

The line above the moves shows how far open the bellows are, and a solid arc marks the slur over the fourth and fifth notes. The last note needs more room than is left, so you first hold Space and push until the bellows are 15% open. That place is the breath's *mark*.

**Press Listen** to hear the coach play it.

**Press Practice** to play it yourself. The advice under the bellows says "Hold D and push ← for C4". Hold what's lit until the light moves on. The coach waits for you, and plans again if you stray. Stop or Escape ends it.

## What is proved, and what is only tested

Stet's compiler proves the main rules for every input. A button sounds only its note for the way that the bellows are moving, and still bellows are silent. A fingering has exactly the tune's notes, stays within the bellows' travel, and takes as few breaths inside slurs as any could. If there's no fingering, there's a reason, which names the missing notes. Listen plays just what was planned, and what Practice lights can be done from where the bellows really are.

The code on each side of those rules is only tested. That includes nearly all of reading your text, keys and mouse, passing the right settings to the rules, and getting their answers to the screen and the speaker. It's also only tested that the breaths come at sensible places, and that someone who follows the lights reaches the end. The proofs don't rule out a crash or a hang. Indexes, overflow and ranges are checked at run time, wherever the compiler can't prove them.

    stet prove --thorough             # proves the claims
    stet test --thorough --scripts    # runs the tests, which need Chromium and Python 3.10

## The rules

In each section below, the table has the rules that are proved, and everything else is only tested. A section ends with its limits and its known bugs.

### The instrument

The bellows are a simple model, in which air used is pressure × reeds × time. They hold six seconds of one note at medium loudness.

- **The buttons** are the keyboard's rows from Q and from A, with the basses from Z. A finger holds a button, and a mouse click latches it. Changing the box lets go of everything.
- **Drag the picture** left to push and right to pull, in place of ← and →. The finger that began a drag keeps it until it lifts, and other fingers on the picture do nothing.
- **Sound** starts at the first click, key or tap, by the browser's rule. If a note is played before that, or after a phone has stopped the sound, the advice asks for a tap until it starts. A note fades out within a tenth of a second of the bellows stopping, so that it doesn't click.

| Proved | Where |
|-|-|
| A button sounds only its note for the way that the bellows are moving. Still bellows sound nothing, and nor does the air valve. | `squeeze` |
| More buttons use more travel in the same time, until the bellows get to where they're being moved. | `chords_use_more_travel` |
| The buttons and the valve are down just while a key, a finger or a latch holds them. The newer arrow key presses its own way, at the chosen loudness. | `Controls` |
| With a button down, a drag moves the bellows toward the hand and never past it, unless it's very slight or the travel has run out. | `bellows_follow_the_hand` |
| A harder drag never gives less pressure, and gives more between where friction ends and full pressure. | `harder_drags_are_louder` |

- **Limit:** Keys are named for a QWERTY keyboard. On another layout, press the key that's in the same place. On a German one, "Hold Y" means Z.
- **Limit:** No button lights up in a high-contrast theme (forced colors). The advice and the chart still name the keys.

### Tunes

- **A tune** can be chosen, picked out on the piano, or typed, as in `C D:1/2 F#5:2 | - C+E+G:3`, where `-` is a rest and `+` makes a chord. A `b` or `B` after a letter is a flat, and lengths are rounded to 48ths of a beat. A word ends at a space, a `|` or a bracket. A tune can have 600 notes, and is kept in the browser.
- **If the box can't play it,** the page says why, and offers the nearest loudness, another box, or the nearest key up to two octaves away, where one such change would do.
- **The piano stays put** whatever the page says or offers, in windows from 360 pixels wide. A message takes its room from the notes, and scrolls if it's long.
- **Undo** is offered under the notes, where it covers no control, after Restore, Convert, a change of key, keeping a fingering, matching bars, or removing all pins or those that don't fit. It takes back the latest of those, and stays until the notes are edited or another tune is opened, in any tab, or the page is reloaded.

| Proved | Where |
|-|-|
| A tune that has been read keeps its notes, in order, with their lengths, their pins and the rests before them, whatever its slurs. Each length is rounded up to a millisecond. | `chords_of` |
| A fingering has exactly the tune's notes, in order. Each move, made at the stated loudness, sounds its notes for their whole length within the travel. It begins where the last one ended, or with a breath from there. | `Plan`, `Plan.of` |
| A tune that has been read always gets a fingering, unless a note or chord isn't on the box in any one direction, can't be played as pinned, or needs more than the whole travel. The row and the slurs make no difference to that. | `Plan.of`, `can_play` |
| If it gets no fingering, there's always a reason. That lists exactly the notes that no button has. It also names each chord that can't be played though the box has its notes, with its pin if that doesn't fit. That it says why is only tested. | `explain`, `missing_notes` |
| Each box, key or loudness that's offered would make the tune playable, with its pins. Something is offered whenever another box or loudness would do. | `remedies_for` |
| Transposing moves every note by the same interval, and changes nothing else, not even a pin or a slur. It's refused only if a note would be outside C0 to B9. Writing it back into the editor is only tested. | `transposed` |
| Undo gives back exactly the text that was replaced, and touches no other tune. If the tune's text is no longer what replaced it, Undo changes nothing. | `Book.replace`, `Book.undo` |

- **Limit:** A fingering needn't be the best one. It can have a breath that another opening would save, as in `C:2 D:5.5` on the one-row at tempo 60.
- **Limit:** A chord may have five notes on one side, which takes more fingers than a player has there.
- **Limit:** Undo is lost when you open another tune, and with it the text that it would have brought back.

### Slurs

- **A slur's brackets** need no spaces around them. It may hold notes, chords and rests, and cross bar lines and the ends of lines. A slur that's never closed, a `)` that closes nothing, a slur inside another and a slur with no note are misprints, and the message gives the line.
- **A slur runs from its first note to its last,** and the chart draws it so. The coach may breathe in a rest that comes before the first note or after the last, and between two slurs that touch. The bellows may turn round inside a slur, and a slur of one note changes nothing.
- **A slur that can't be played in one breath is still fingered.** It's dashed on the chart, and the page says so.
- **"Remove the last note"** keeps a slur's closing bracket, and removes both brackets with the slur's only note.

| Proved | Where |
|-|-|
| No fingering of the tune, with the same box, loudness, pins and row, has fewer breaths inside slurs than the coach's. So it avoids them all if it can, even if that means more breaths elsewhere, or other buttons. | `Plan.of`, `keeps_slurs` |

- **Limit:** One slur over hundreds of very short notes is slow to plan, if it ends in a note that takes the whole travel. That can take a second, and half a second for each new plan in Practice.
- **Known bug:** "Remove the last note" can leave a misprint if a slur's bracket has no space before it. `C(- D)` becomes `C-`.

### Pins and the row

- **A pin** fixes how a note or chord is played, and follows its length. `@push` or `@pull` fixes its direction, and `=` with one key for each note fixes its buttons too, as in `G:2@push=Y` or `C+E@push=DF`, in either case. A pitch that's written twice in a chord takes one key. A pin on a rest is a misprint, and so is one with the wrong number of keys, or with a key that no box has. A pinned note has a pin on the chart, and pinned keys are square.
- **A pin doesn't fit** if the box has each of the chord's notes, but can't give them as pinned. The page offers to remove just those pins. A pin on a note that the box lacks isn't one of them. Another box or loudness leaves the pins as they are.
- **Selecting a note** on the chart opens a panel with its ways on this box, whatever the row. A chord's are those that keep to one row as far as they can. Enter opens it too, and Escape closes it. Picking a way pins it with its keys, and "Let the coach choose" removes its pin. Both are ordinary edits, so they stop Listen or Practice.
- **"Finger matching bars like this"** pins the selected note's bar as the chart shows it, and puts those pins on each bar that has the same pitches, lengths and rests in the same order. A bar ends at `|` or at the end of a line. Spelling and slurs don't matter, so `C#` matches `Db4`, but `C+E` doesn't match `E+C`, and `- -` doesn't match `-:2`.
- **"Keep this fingering"** pins every note as the chart shows it, which during a practice includes the coach's changes.
- **"Remove all pins"** works even in a tune with a misprint. It leaves ABC alone, which has no pins.
- **A pin that's already right** keeps its spelling, and a press that changes nothing offers no new Undo.
- **The row** can be Any row, Outer or Inner. It's kept with each tune, and starts at Any row.

| Proved | Where |
|-|-|
| Each move goes in its pin's direction, and is on its pin's keys. It's on just the chosen row and the basses, if those can give it as pinned. So pinned keys outrank the row, and both outrank a slur. | `Plan`, `Plan.of`, `buttons_on` |
| With no pin and on Any row, the coach considers every direction that a chord can be played in. | `allowed_grips` |
| A playable chord stays playable without its pin, or with any pin that fits. | `fitting_pins_do_no_harm` |
| The pin that's made from a way to play a chord fits the box, and allows no other direction or keys. | `a_kept_grip_stays` |
| Writing pins changes nothing in the text but pins, which run from an `@` to the end of its word. Removing them all leaves exactly the rest. Where a word ends, and that each pin goes on the right note, are only tested. | `with_pins`, `without_pins` |
| A change of pins isn't saved if the tune's text has changed meanwhile, as it may in another tab. That the press then brings that edit in is only tested. | `Book.repin` |

### ABC

You can paste one tune with one voice in ABC notation, and press "Convert it".

- **Repeat signs and their endings** are written out. The tune is refused if a first ending has no repeat sign or a second has one.
- **An accidental** applies in every octave, to the end of its bar.
- **It reads** `[|` as `||`, and `[K:D]` as a `K:D` line. It reads `>`, `>>`, `<` and `<<`, and `(2` and `(3`, though not one of those two inside the other. Only `clef=treble` may follow a key.
- **It leaves out** slurs, ornaments, guitar chords and the tempo. It also leaves out D.C., D.S., a coda, an order of parts and an octave shift, and names those beside "Convert it".
- **After the tune's end,** the ABC is refused if it has anything but comments and fields such as `W:`.

| Proved | Where |
|-|-|
| A blank line after a note ends the tune, and no line that's read after that changes it. | `Reader.read_line` |

- **Limit:** The signs that it names are spotted by their spelling. A sign in quotes, or between `!` marks with no space in it, counts if it has one of these as whole words, in either case: D.C, DC, da capo, dacapo; D.S, DS, segno; coda, alcoda, dacoda; 8va, 8vb, 15ma, 15mb, octave. An order of parts is a `P:` of more than one character, before the first `K:`. A `V:` shifts the octave if it has an `octave=` other than 0, or a word that ends in `+8` or `-8`. Anything else gets no warning, such as "back to the top", `transpose=-12` or a `%%` line, and a remark that merely has one of those words does get one. A sign that isn't spotted may be read as notes, so a bare `D.C.` or `!D. C.!` adds a D and a C.
- **Known bug:** The piano adds wrong notes to ABC that hasn't been converted. E5 becomes `E4:5`, so convert it first.
- **Known bug:** Two rare headers give a wrong tune, with no warning. An `M:` just after `K:` can halve the unit of length, and a line of text before `K:`, such as the second line of an `H:`, is read as music if it spells notes.

### Listen, the lights and the scrolling chart

- **Listen** begins as soon as the sound has loaded.
- **The chart scrolls** in Listen and Practice. Where there's room beside the lit move it shows the next one, and then the two before. It glides, but jumps if the lit move is out of sight.

| Proved | Where |
|-|-|
| Listen makes every move in order, for its whole length and at the plan's loudness. Only the lit chord ever sounds. | `Recital.of`, `Recital.advance` |
| Listen's rests and breaths are silent. A breath gets the bellows to where the next chord starts, and holds up the tune for at most half a second. | `Recital`, `silence_before` |
| A chord lights just its own buttons and direction, and a breath lights the valve and no button. | `Cue.controls` |
| The scroll shows the whole of the lit move if that fits, and otherwise has its lit keys in sight or centered. Measuring the moves and the chart is only tested. | `Sight.scroll` |

- **Limit:** Listen may miss short notes on a slow device. The speaker is told what sounds once a frame, so it can pass over a note that's shorter than that. Listen slows down below ten frames a second.
- **Limit:** During Listen and Practice the chart stops 40 notes ahead, so a later note can't be selected until Stop.

### Notes in Practice

- **To start in the middle,** select a note and press "Practice from here".
- **The right note counts on any button,** even if it's pinned.
- **A repeated note has to be played afresh.** While the last one is still sounding, the advice names the keys to let go of.
- **The chart draws a played note** as the coach last planned it, at full length even if you cut it short. Stop brings back the first plan.

| Proved | Where |
|-|-|
| The light moves on by one chord, just when that chord has had its time or its air, or is let go after a third. Silence and wrong notes count for nothing, and nor does holding on to the chord before. | `Lesson.hear` |
| The coach takes a repeated note to be held over just when holding it would get you no further. | `Lesson.hear`, `Lesson.is_held_over` |
| Planning again never drops, adds or changes a note or its pin. The new plan keeps within the travel, and every move, played or not, obeys the pins and the row. When the coach plans again is only tested. | `Lesson`, `Lesson.hear`, `Plan.resumed_at`, `Plan.begun_at` |

### Breaths in Practice

- **A breath before a slur** stays lit until the slur has room, and lights up if you've used the air that the slur needs. If you run short inside a slur, the coach tries other buttons, and lights a breath there only if none would do.
- **If you keep overshooting a mark,** before a slur or inside one, the coach turns you round twice and then gives up on that mark. So overshooting lights at most three breaths before a note, and a fourth only if the third leaves the note no room either way. Wasting air isn't overshooting, and can bring more.
- **The chart and the summary** count several breaths in a row as one, drawn as the last of them, and a slur that you've breathed in is dashed. After such a run, an unasked or skipped breath, or a note cut short, the line jumps, and may seem to use more travel than there is. Notes before "Practice from here" keep their planned breaths.

| Proved | Where |
|-|-|
| From where the bellows really are, a lit chord has room for what's left of it at the stated loudness, and a lit breath points toward its mark. | `Lesson.new`, `Lesson.hear` |
| Until the coach gives up on a mark, each new plan has as few breaths inside slurs as any fingering from where the bellows are. | `Plan.resumed_at` |
| Once it has given up, it lights a breath there only if the note has no room, on the push or the pull, on any buttons that the pin and the row allow. When it gives up is only tested. | `Plan.begun_at` |
| A breath that you take while the valve is lit stays with its note for the rest of the practice. A note that you've played shows no other, so neither an unasked breath nor a skipped one. Which way and how far it's drawn are only tested. | `Lesson.hear`, `Lesson.shown`, `squeeze` |

- **Limit:** Practice may leave a slur no slack, even a short one that comes near the end of the travel, since a plan takes each note to last exactly its length. Hold one of its notes too long, even by a frame if it's an exact fit, and the valve lights inside the slur.
- **Known bug:** Brushing a slur's first note can move a breath into the slur. If you then waste air, no breath lights before the slur, so long as that note has room.

## For programmers

In site/src, rules/ has the instrument, the planner and the synthesizer as plain functions, and abc/ reads ABC. state/ has the page's vars, and views/ draws them. Tests are beside what they test, and helpers.tests has what the page's tests share.

The tests spell out all four boxes and play every key of each. They hold three songs and 150 generated tunes to their recorded fingerings, since people have learned those songs. They also follow the lights of generated tunes to the end, up to half a second late, and check the synthesizer's pitch and loudness.

The scripts in test/ play the built page in Chromium, record its output, and check its notes, silences, loudness and repeated notes. They also start it by touch and on a stalled network, and check that an unheard note asks for a tap. They can name only notes that last about half a second, around middle C, and can't judge the tone. test/listening has what they use to work the page and to hear it. Phones and touch are only emulated.

Of Stet's parts, the page uses the look, icons, toasts and the menus' popover. A selected note has a popover and not a menu, which would close at each pick. Undo isn't a toast, which would cover the controls for as long as it stayed. The page leaves out shortcuts, which hears presses but not held keys; tabs, whose arrow keys are needed for the bellows; and tooltips, whose hints would open over the chart and the piano as the pointer crosses them.
