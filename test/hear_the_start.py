#!/usr/bin/env python3
"""Starts the built page's sound in each way, and checks that nothing is played unheard."""
from listening.page import Page, expect, run

ASK_FOR_A_TAP = "No sound yet. Lift your fingers and tap once to start it."


def hold_d_and_push(page):
    page.touch(page.middle_of('[aria-label^="Key D:"]'), page.middle_of('[aria-label="Push"]'))


def listen_waits_for_the_speaker_after(press):
    def test(page):
        with page.stalled_network():
            press(page, "button", "Listen")
            page.wait_for_text("button:enabled", "Stop")
            opening = page.text_of("#opening")
            page.listen_for(1)
            expect((page.text_of("#sounding"), page.text_of("#opening")), ("–", opening))
        page.wait_until("tap.blocks.some(block => block.some(Boolean))")

    test.__name__ = f"listen_waits_for_the_speaker_after_a_{press.__name__}"
    return test


def listen_goes_on_with_a_warning_if_there_will_be_no_sound(page):
    page.break_synthesizer()
    page.click("button", "Listen")
    page.wait_until("""document.body.textContent.includes("There's no sound")""")
    page.wait_for_text("#sounding", "G4")


def fingers_are_heard_after_a_tap_on_a_box(page):
    page.tap("button", "B/C")
    hold_d_and_push(page)
    page.wait_for_text("#opening", "0%")
    assert page.evaluate("tap.rate"), "the sound was never started"
    expect(page.recording().notes(), "C4 -")


def a_very_first_touch_is_told_to_tap_and_is_then_heard(page):
    hold_d_and_push(page)
    page.wait_for_text("#sounding", "C4")
    expect(page.text_of("#advice"), ASK_FOR_A_TAP)
    page.touch()
    page.tap("h1")
    page.wait_until("tap.blocks.length > 0")
    assert page.text_of("#advice") != ASK_FOR_A_TAP, "the words outlasted the tap"

    # A slow machine may have used up the air, so this opens the bellows again.
    page.touch(page.middle_of('[aria-label="Air valve"]'), page.middle_of('[aria-label="Pull"]'))
    page.wait_for_text("#opening", "100%")
    page.touch()
    page.recording()
    hold_d_and_push(page)
    page.wait_for_text("#opening", "0%")
    expect(page.recording().notes(), "C4 -")


def a_first_drag(page):
    button, (x, y) = page.middle_of('[aria-label^="Key D:"]'), page.middle_of("#accordion")
    page.touch(button, (x, y))
    page.call(
        "Input.dispatchTouchEvent",
        type="touchMove",
        touchPoints=[{"id": 0, "x": button[0], "y": button[1]}, {"id": 1, "x": x - 150, "y": y}],
    )


def a_phone_stops_the_sound_in_practice(page):
    page.tap("button", "Practice")
    page.wait_until("tap.blocks.length > 0")
    page.evaluate("tap.context.suspend()")
    page.wait_until("tap.context.state == 'suspended'")
    hold_d_and_push(page)


def silent_notes_ask_for_a_tap_until_the_sound_starts_after(play):
    def test(page):
        play(page)
        page.wait_for_text("#advice", ASK_FOR_A_TAP)
        page.cancel_touch()
        page.wait_for_text("#sounding", "–")
        expect(page.text_of("#advice"), ASK_FOR_A_TAP)
        page.tap("h1")
        page.wait_until("tap.context?.state == 'running'")
        page.listen_for(0.2)
        assert page.text_of("#advice") != ASK_FOR_A_TAP, "the words outlasted the silence"

    test.__name__ = f"silent_notes_ask_for_a_tap_until_the_sound_starts_after_{play.__name__}"
    return test


def the_air_valve_misses_no_sound_and_asks_for_no_tap(page):
    page.touch(page.middle_of('[aria-label="Air valve"]'), page.middle_of('[aria-label="Pull"]'))
    page.wait_for_text("#advice", "Out of travel! Push, with a note or with the air valve.")


def the_sound_starts_at_a_tap_on(part):
    def test(page):
        page.tap(part)
        page.wait_until("tap.blocks.length > 0")

    test.__name__ = f"the_sound_starts_at_a_tap_on_{part}"
    return test


run(
    listen_waits_for_the_speaker_after(Page.click),
    listen_waits_for_the_speaker_after(Page.tap),
    listen_goes_on_with_a_warning_if_there_will_be_no_sound,
    fingers_are_heard_after_a_tap_on_a_box,
    a_very_first_touch_is_told_to_tap_and_is_then_heard,
    *map(
        silent_notes_ask_for_a_tap_until_the_sound_starts_after,
        [a_first_drag, a_phone_stops_the_sound_in_practice],
    ),
    the_air_valve_misses_no_sound_and_asks_for_no_tap,
    *map(the_sound_starts_at_a_tap_on, ["h1", "#accordion", "#summary", ".songs button", ".key"]),
)
