#!/usr/bin/env python3
"""Plays the built page by hand, and checks the samples that reach its speaker."""
from listening.page import expect, run


def a_key_sounds_its_note_for_each_direction_until_the_travel_runs_out(page):
    page.click("button", "Loud")
    page.press("KeyD", "ArrowLeft")
    page.wait_for_text("#opening", "0%")
    expect(page.recording().notes(), "C4 -")
    page.press("KeyF", "KeyG", "ArrowRight")
    page.wait_for_text("#opening", "100%")
    expect(page.recording().notes(), "D4+F4+A4 -")


def still_bellows_and_the_air_valve_make_no_sound_at_all(page):
    page.press("KeyD")
    page.listen_for(0.5)
    page.release("KeyD")
    page.press("Space", "ArrowRight")
    page.wait_for_text("#opening", "100%")
    expect(page.recording().loudness(), 0)


def more_pressure_is_louder_even_in_the_middle_of_a_note(page):
    page.click("button", "Soft")
    page.press("Space", "ArrowRight")
    page.wait_for_text("#opening", "100%")
    page.release("Space", "ArrowRight")
    page.press("KeyG", "ArrowLeft")
    page.wait_for_text("#sounding", "G4")
    soft = page.recording().loudness()
    page.click("button", "Loud")
    page.wait_for_text("#opening", "0%")
    loud = page.recording().loudness()
    assert loud > 2 * soft > 0.04, f"soft was {soft}, and loud was {loud}"


def the_mouse_alone_starts_the_sound_which_ends_under_a_still_hand(page):
    page.click('[aria-label^="Key F:"]')
    x, y = page.middle_of("#accordion")
    page.mouse("mousePressed", x, y)
    for hand, note in [(x + 90, "F4"), (x, "E4")]:
        page.mouse("mouseMoved", hand, y)
        page.wait_for_text("#sounding", note)
        page.wait_for_text("#sounding", "–")
        expect(page.recording().notes(), f"{note} -")


run(
    a_key_sounds_its_note_for_each_direction_until_the_travel_runs_out,
    still_bellows_and_the_air_valve_make_no_sound_at_all,
    more_pressure_is_louder_even_in_the_middle_of_a_note,
    the_mouse_alone_starts_the_sound_which_ends_under_a_still_hand,
)
