# Push and Pull Squeezebox

A button accordion in a web page. Each button has one note on the push and another on the pull, and a coach plans your buttons, directions and breaths so that the air doesn't run out. The page synthesizes its own sound.

It's written in Stet, whose pages are experimental. It has been tried only in Chromium, and its sound needs https or localhost.

    stet run                          # serves the page
    stet prove --thorough             # proves the claims
    stet test --thorough --scripts    # runs the tests, some of them in Chromium

## Playing

- **Buttons** are the keyboard's rows from Q and from A, with the basses from Z. A finger holds a button, and a mouse click latches it.
- **Bellows:** drag the picture left to push and right to pull. Dragging harder is louder. ← and → press steadily, at the chosen loudness. Space is the air valve.
- **A tune** can be chosen, picked out on the piano, or typed, as in `C D:1/2 F#5:2 | - C+E+G:3`. It can have 600 notes, and is kept in the browser. If the box can't play it, the page says why, and offers another box, key or loudness where one would do.
- **ABC** can be pasted and converted, for one tune with one voice. Repeats are written out. Ornaments, guitar chords, the tempo and any order of parts are left out.
- **Listen** has the coach play its plan. A breath that has no rest to hide in holds up the tune for at most half a second.
- **Practice** lights each move and waits for you. The right note counts on any button, once it has had its time or its air, or if you let go after a third of that. If you stray, the coach plans again from where the bellows are.

The bellows are a simple model, in which air used is pressure × reeds × time. They hold six seconds of one note at medium loudness.

## The rules, and how they're kept

These are proved, for every call that returns.

| Rule | Where |
|-|-|
| A button sounds only its note for the way that the bellows are moving. Still bellows sound nothing, and nor does the air valve. | `squeeze` |
| More buttons use more travel in the same time, until the bellows get to where they're being moved. | `chords_use_more_travel` |
| A fingering has exactly the tune's notes, in order. Each move, made on those same bellows at the stated loudness, sounds its notes for their whole length within the travel. It begins where the last one ended, or with a breath from there. | `Plan`, `Plan.of` |
| A tune that has been read gets no fingering only if one of its chords has no buttons in a single direction, or needs more than the whole travel. | `Plan.of`, `can_play` |
| Planning again during a practice never drops, adds or changes a note, and the new plan keeps within the travel too. | `Lesson.hear`, `Plan.resumed_at` |
| The list of missing notes has just the tune's notes that no button has. | `missing_notes` |

These are only tested:

- Reading typed tunes and ABC, timing their notes, and transposing them.
- The boxes' layouts, the sentences that name unavailable notes, and the remedies.
- That the search ends without a panic, and picks sensible places to breathe. It doesn't always find the best fingering.
- That Listen follows the plan, breaths included, and that someone who follows the lights reaches the end.
- The synthesizer's pitch and loudness. A note fades out within a tenth of a second of the bellows stopping, so that it doesn't click.
- The keys, the mouse, touch, and what the page shows.

No test hears the page's audio output. That was measured by hand in Chromium.

## The code

In site/src, rules/ has the instrument, the planner and the synthesizer as plain functions, and abc/ reads ABC. state/ has the page's vars, and views/ draws them.

Of Stet's parts, it uses the look, icons and toasts. It leaves out shortcuts, which hears presses but not held keys; tabs, whose arrow keys are needed for the bellows; and tooltips, whose hints would open over the chart and the piano as the pointer crosses them.
