#!/usr/bin/env python3
"""Plays the built site on a phone whose browser has large text, and measures every screen."""
import random
import sys

sys.dont_write_bytecode = True
from chromium import Tab, open_browser

# Lists whatever is off the side of the screen or of its own box, and each word that's split.
MISFITS = r"""(() => {
  const found = [], root = document.documentElement, width = root.clientWidth;
  if (root.scrollWidth > width) found.push(`the page is ${root.scrollWidth - width} too wide`);
  const isBox = style => style.overflowX != "visible" || style.backgroundColor != "rgba(0, 0, 0, 0)"
    || style.borderLeftWidth != "0px";
  function check(name, rect, parent) {
    const isWithin = ({ left, right }) => rect.left >= left - 0.5 && rect.right <= right + 0.5;
    let fits = isWithin({ left: 0, right: width });
    for (let outer = parent; outer; outer = outer.parentElement) {
      if (isBox(getComputedStyle(outer))) fits &&= isWithin(outer.getBoundingClientRect());
    }
    if (!fits) found.push(`"${name}" is cut off`);
  }

  for (const control of document.querySelectorAll("button, label, input, progress, dialog")) {
    const name = control.textContent || control.tagName;
    check(name, control.getBoundingClientRect(), control.parentElement);
  }
  for (const [text] of shownTexts()) {
    for (const word of text.data.matchAll(/[^\s-]+/g)) {
      const range = new Range();
      range.setStart(text, word.index);
      range.setEnd(text, word.index + word[0].length);
      check(word[0], range.getBoundingClientRect(), text.parentElement);
      if (range.getClientRects().length > 1) found.push(`"${word[0]}" is split`);
    }
  }
  return found;
})()"""

SHOWN_TEXTS = """
function shownTexts() {
  const walker = document.createTreeWalker(document.body, NodeFilter.SHOW_TEXT), texts = [];
  while (walker.nextNode()) {
    const text = walker.currentNode, parent = text.parentElement;
    if (text.data.trim() && parent.checkVisibility() && !parent.closest("svg, .sr-only")) {
      texts.push([text, parseFloat(getComputedStyle(parent).fontSize)]);
    }
  }
  return texts;
}"""


def screens(tab, link):
    """Plays a case, and stops at each screen to give its name."""
    tab.visit()
    tab.run("localStorage.clear()")
    tab.visit(link)
    yield "the playbill"
    tab.run("isHeld = true")
    tab.press("Raise the curtain")
    tab.wait_for(".show")
    yield "the show"
    tab.press("Pause")
    yield "the interval"
    tab.press("Resume")
    tab.run("isHeld = false")
    tab.wait_for(".conversation")
    while speeches := len(tab.texts(".conversation .speech")):
        yield f"speech {speeches}"
        tab.click(".conversation .primary")
    questions = 0
    while tab.texts(".lineup"):
        questions += 1
        yield f"question {questions}"
        tab.click(".lineup input", questions % 3)
        yield f"question {questions}, with a pick"
        tab.click(".sources button", questions // 2 % 3)
    for answer in range(questions):
        tab.click("[role=tab]", answer)
        yield f"the report, at answer {answer + 1}"
    tab.press("Try this case on a friend")
    tab.wait_until("/Link copied|Copy this link/.test(document.body.innerText)")
    yield "the invitation"
    tab.press("Take another case")
    tab.press("Your record")
    tab.wait_for("dialog")
    yield "the playbill's record"


def open_phone(browser, text_size):
    tab = Tab(browser, SHOWN_TEXTS)
    phone = {"width": 390, "height": 800, "deviceScaleFactor": 1, "mobile": False}
    tab.call("Emulation.setDeviceMetricsOverride", **phone)
    stillness = {"name": "prefers-reduced-motion", "value": "reduce"}
    tab.call("Emulation.setEmulatedMedia", features=[stillness])
    tab.call("Page.setFontSizes", fontSizes={"standard": text_size})
    return tab


def measure(browser, link, text_size, faults):
    """Adds each screen's misfits to `faults`, and returns the sizes of its texts."""
    tab, sizes = open_phone(browser, text_size), {}
    for screen in screens(tab, link):
        for misfit in tab.run(MISFITS):
            faults.setdefault(f"At {text_size}, {misfit}", f"{screen} of {link}")
        sizes[screen] = dict(tab.run("shownTexts().map(([text, size]) => [text.data, size])"))
    tab.call("Page.close")
    return sizes


def main():
    faults, rng = {}, random.Random(1)
    with open_browser() as browser:
        link = "?case=88888&show=gala"
        usual = measure(browser, link, 16, faults)
        for text_size in [20, 24]:
            for screen, sizes in measure(browser, link, text_size, faults).items():
                for text in sizes.keys() & usual[screen].keys():
                    if abs(sizes[text] - usual[screen][text] * text_size / 16) > 0.1:
                        faults.setdefault(f'At {text_size}, "{text}" is the wrong size', screen)

        for text_size in range(17, 25):
            show = rng.choice(["matinee", "evening", "gala"])
            measure(browser, f"?case={rng.randint(10_000, 99_999)}&show={show}", text_size, faults)
    sys.exit("\n".join(f"{fault}, first in {place}." for fault, place in faults.items()) or 0)


if __name__ == "__main__":
    main()
