#!/usr/bin/env python3
"""Plays the built site in real tabs, with a stand-in for the browser's speech."""
import sys

sys.dont_write_bytecode = True
from chromium import Tab, open_browser

# It notes whether she's speaking in a place that outlasts the page.
VOICE = """
  speechSynthesis.speak = () => { sessionStorage.voice = "speaking" };
  speechSynthesis.cancel = () => { sessionStorage.voice = "silent" };
"""


def listen_to_her(browser):
    tab = Tab(browser, VOICE)
    tab.visit("?case=7&show=matinee")
    if not tab.texts("[aria-pressed=true]"):
        tab.press("Sound")
    tab.press("Raise the curtain")
    tab.wait_for(".conversation")
    tab.press("Go on…")
    tab.wait_until("sessionStorage.voice == 'speaking'")
    return tab


def she_stops_when_another_tab_turns_the_sound_off(browser):
    first, second = listen_to_her(browser), Tab(browser, VOICE)
    second.visit()
    assert first.run("document.hidden && sessionStorage.voice == 'speaking'")
    second.press("Sound")
    first.wait_until("sessionStorage.voice == 'silent'")
    first.press("Make your excuses")
    first.wait_for(".statement")
    assert first.run("sessionStorage.voice") == "silent"


def she_stops_at_a_reload(browser):
    tab = listen_to_her(browser)
    tab.load("Page.reload")
    assert tab.run("sessionStorage.voice") == "silent"


def she_stops_when_the_tab_goes_elsewhere(browser):
    tab = listen_to_her(browser)
    tab.visit("?case=3")
    assert tab.run("sessionStorage.voice") == "silent"


for check in [
    she_stops_when_another_tab_turns_the_sound_off,
    she_stops_at_a_reload,
    she_stops_when_the_tab_goes_elsewhere,
]:
    with open_browser() as browser:
        check(browser)
    print(check.__name__.replace("_", " "))
