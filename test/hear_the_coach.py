#!/usr/bin/env python3
"""Has the built page play typed tunes, and checks the samples that reach its speaker."""
from listening.page import expect, run


def start(page, notes):
    """A beat lasts 0.6 seconds, so the bellows hold ten beats of one note."""
    page.click("button", "One-row C")
    page.click("button", "My own tune")
    page.click("textarea")
    page.call("Input.insertText", text=notes)
    page.wait_for_text("button", "Listen")
    page.click("button", "Listen")
    page.wait_for_text("button:enabled", "Stop")


def performance(page, notes):
    start(page, notes)
    page.wait_for_text("button:disabled", "Stop")
    return page.recording()


def a_tune_is_heard_in_order_with_its_rests_and_chords(page):
    heard = performance(page, "B:3 -:2 D+F:2 C:2")
    expect(heard.notes(), "B4 - D4+F4 C4 -")


def a_repeated_note_is_struck_again_and_a_long_one_is_not(page):
    heard = performance(page, "A:3 A A")
    expect((heard.notes(), heard.strikes()), ("A4 -", 3))


def a_finished_note_does_not_come_back_on_a_slow_page(page):
    page.slow_down(milliseconds=80)
    heard = performance(page, "A:2 -:2 A:2")
    expect((heard.notes(), heard.strikes()), ("A4 - A4 -", 2))


def the_first_notes_wait_for_a_synthesizer_that_is_slow_to_load(page):
    with page.stalled_network():
        start(page, "C:2 G:2")
        page.listen_for(1.5)
    page.wait_for_text("button:disabled", "Stop")
    expect(page.recording().notes(), "C4 G4 -")


def leaving_the_tab_ends_the_sound(page):
    start(page, "G:10")
    page.listen_for(1.5)
    page.hide()
    expect(page.recording().notes(), "G4 -")


run(
    a_tune_is_heard_in_order_with_its_rests_and_chords,
    a_repeated_note_is_struck_again_and_a_long_one_is_not,
    a_finished_note_does_not_come_back_on_a_slow_page,
    the_first_notes_wait_for_a_synthesizer_that_is_slow_to_load,
    leaving_the_tab_ends_the_sound,
)
