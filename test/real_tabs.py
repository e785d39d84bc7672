#!/usr/bin/env python3
"""Plays the built site in real tabs, with real storage, and stand-ins for sound and copying."""
import json
import sys

sys.dont_write_bytecode = True
from chromium import Tab, open_browser

# It notes whether she's speaking in a place that outlasts the page.
VOICE = """
  speechSynthesis.speak = () => { sessionStorage.voice = "speaking" };
  speechSynthesis.cancel = () => { sessionStorage.voice = "silent" };
"""

NOTE_COUNTER = """
  window.notes = 0;
  OscillatorNode.prototype.start = () => notes++;
  OscillatorNode.prototype.stop = () => {};
"""

NO_COPYING = """
  navigator.clipboard.writeText = () => Promise.reject(new DOMException("", "NotAllowedError"));
  document.execCommand = () => false;
"""


def listen_to_her(browser):
    tab = Tab(browser, VOICE)
    tab.visit("?case=7&show=matinee")
    if not tab.texts("[aria-pressed=true]"):
        tab.press("Sound")
    tab.press("Raise the curtain")
    tab.wait_for(".conversation")
    tab.press("Go on…")
    tab.wait_until("sessionStorage.voice == 'speaking'")
    return tab


def she_stops_when_another_tab_turns_the_sound_off(browser):
    first, second = listen_to_her(browser), Tab(browser, VOICE)
    second.visit()
    assert first.run("document.hidden && sessionStorage.voice == 'speaking'")
    second.press("Sound")
    first.wait_until("sessionStorage.voice == 'silent'")
    first.press("Make your excuses")
    first.wait_for(".statement")
    assert first.run("sessionStorage.voice") == "silent"


def she_stops_at_a_reload(browser):
    tab = listen_to_her(browser)
    tab.load("Page.reload")
    assert tab.run("sessionStorage.voice") == "silent"


def she_stops_when_the_tab_goes_elsewhere(browser):
    tab = listen_to_her(browser)
    tab.visit("?case=3")
    assert tab.run("sessionStorage.voice") == "silent"


def a_chirp_says_that_the_sound_has_come_on(browser):
    tab = Tab(browser, NOTE_COUNTER)
    tab.visit()
    for notes in [1, 1, 2]:
        tab.press("Sound")
        assert tab.run("notes") == notes


def fill_storage(tab, room=0):
    """Leaves room for just that many characters."""
    tab.run("""{
      let filler = "";
      for (let size = 1 << 23; size > 0; size >>= 1) {
        try {
          localStorage.filler = filler + "x".repeat(size);
          filler = localStorage.filler;
        } catch {}
      }
    }""")
    tab.run(f"void (localStorage.filler = localStorage.filler.slice({room}))")


def hurry_to_report(tab):
    tab.press("Raise the curtain")
    tab.wait_for(".conversation")
    tab.press("Make your excuses")
    while tab.texts(".lineup"):
        tab.click(".lineup input")
        tab.press("I saw it")


def finish(tab):
    """Plays from the playbill, and returns the case's number and whether its report has a warning."""
    hurry_to_report(tab)
    result = number_shown(tab), "couldn’t be saved" in tab.texts(".record")[0]
    tab.press("Take another case")
    return result


def number_shown(tab):
    return int(tab.texts(".case-number")[0].split()[-1])


def numbers_stored(tab, key, field):
    return sorted(it["case_number"] for it in json.loads(tab.run(f"localStorage.{key}"))[field])


def a_case_that_fits_is_saved_though_those_before_it_do_not(browser):
    tab = Tab(browser)
    tab.visit()
    fill_storage(tab)
    waiting = [finish(tab) for _ in range(3)]
    assert all(has_warning for _, has_warning in waiting)

    # A viewing takes about 40 characters, and a statement about 450.
    fill_storage(tab, room=70)
    viewed, has_warning = finish(tab)
    assert has_warning and numbers_stored(tab, "viewings", "cases") == [viewed]
    fill_storage(tab, room=900)
    saved, has_warning = finish(tab)
    assert not has_warning and numbers_stored(tab, "casebook", "entries") == [saved]

    tab.run("delete localStorage.filler")
    last, has_warning = finish(tab)
    everything = sorted([number for number, _ in waiting] + [viewed, saved, last])
    assert not has_warning and numbers_stored(tab, "casebook", "entries") == everything
    assert numbers_stored(tab, "viewings", "cases") == everything


def the_last_two_numbers_are_found_and_then_any_will_do(browser):
    tab, left = Tab(browser), [123, 45_678]
    tab.visit()
    cases = [{"bill": "gala", "case_number": n} for n in range(1, 100_000) if n not in left]
    text = json.dumps({"cases": cases}, separators=(",", ":"))
    tab.run(f"void (localStorage.viewings = {json.dumps(text)})")
    tab.visit()
    assert sorted([finish(tab), finish(tab)]) == [(number, False) for number in left]
    assert 1 <= number_shown(tab) <= 99_999


def the_link_is_shown_if_the_browser_refuses_to_copy_it(browser):
    tab = Tab(browser, NO_COPYING)
    tab.visit("?case=7&show=matinee")
    hurry_to_report(tab)
    tab.press("Try this case on a friend")
    tab.wait_for(".next input")
    assert tab.texts(".next label") == ["Copy this link, and send it to them"]
    link = tab.run("document.querySelector('.next input').value")
    assert link == browser.address + "?case=7&show=matinee"
    assert "Link copied" not in tab.run("document.body.textContent")


for check in [
    a_case_that_fits_is_saved_though_those_before_it_do_not,
    the_last_two_numbers_are_found_and_then_any_will_do,
    she_stops_when_another_tab_turns_the_sound_off,
    she_stops_at_a_reload,
    she_stops_when_the_tab_goes_elsewhere,
    a_chirp_says_that_the_sound_has_come_on,
    the_link_is_shown_if_the_browser_refuses_to_copy_it,
]:
    with open_browser() as browser:
        check(browser)
    print(check.__name__.replace("_", " "))
