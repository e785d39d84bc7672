#!/usr/bin/env python3
"""Plays the built site on a phone whose browser has large text, and measures every screen."""
import sys

sys.dont_write_bytecode = True
from chromium import Tab, open_browser

# Lists whatever is off the side of the screen or of its own box, and each word that's split.
MISFITS = r"""(() => {
  const found = [], root = document.documentElement, width = root.clientWidth;
  if (root.scrollWidth > width) found.push(`the page is ${root.scrollWidth - width} too wide`);
  const isBox = style => style.overflowX != "visible" || style.backgroundColor != "rgba(0, 0, 0, 0)"
    || style.borderLeftWidth != "0px";
  function check(name, rect, parent) {
    const isWithin = ({ left, right }) => rect.left >= left - 0.5 && rect.right <= right + 0.5;
    let fits = isWithin({ left: 0, right: width });
    for (let outer = parent; outer; outer = outer.parentElement) {
      if (isBox(getComputedStyle(outer))) fits &&= isWithin(outer.getBoundingClientRect());
    }
    if (!fits) found.push(`"${name}" is cut off`);
  }

  for (const control of document.querySelectorAll("button, label, input, progress, dialog")) {
    const name = control.textContent || control.tagName;
    check(name, control.getBoundingClientRect(), control.parentElement);
  }
  for (const [text] of shownTexts()) {
    for (const word of text.data.matchAll(/[^\s-]+/g)) {
      const range = new Range();
      range.setStart(text, word.index);
      range.setEnd(text, word.index + word[0].length);
      check(word[0], range.getBoundingClientRect(), text.parentElement);
      if (range.getClientRects().length > 1) found.push(`"${word[0]}" is split`);
    }
  }
  return found;
})()"""

SHOWN_TEXTS = """
function shownTexts() {
  const walker = document.createTreeWalker(document.body, NodeFilter.SHOW_TEXT), texts = [];
  while (walker.nextNode()) {
    const text = walker.currentNode, parent = text.parentElement;
    if (text.data.trim() && parent.checkVisibility() && !parent.closest("svg, .sr-only")) {
      texts.push([text, parseFloat(getComputedStyle(parent).fontSize)]);
    }
  }
  return texts;
}"""


def screens(tab, link):
    """Plays a case, and stops at each screen to give its name."""
    tab.visit()
    tab.run("localStorage.clear()")
    tab.visit(link)
    yield "the playbill"
    tab.run("isHeld = true")
    tab.press("Raise the curtain")
    tab.wait_for(".show")
    yield "the show"
    tab.press("Pause")
    yield "the interval"
    tab.press("Resume")
    tab.run("isHeld = false")
    tab.wait_for(".conversation")
    while speeches := len(tab.texts(".conversation .speech")):
        yield f"speech {speeches}"
        tab.click(".conversation .primary")
    questions = 0
    while tab.texts(".lineup"):
        questions += 1
        yield f"question {questions}"
        tab.click(".lineup input", questions % 3)
        yield f"question {questions}, with a pick"
        tab.click(".sources button", questions // 2 % 3)
    for answer in range(questions):
        tab.click("[role=tab]", answer)
        yield f"the report, at answer {answer + 1}"
    tab.press("Take another case")
    tab.press("Your record")
    tab.wait_for("dialog")
    yield "the playbill's record"


def open_phone(browser, text_size):
    tab = Tab(browser, SHOWN_TEXTS)
    phone = {"width": 390, "height": 800, "deviceScaleFactor": 1, "mobile": False}
    tab.call("Emulation.setDeviceMetricsOverride", **phone)
    stillness = {"name": "prefers-reduced-motion", "value": "reduce"}
    tab.call("Emulation.setEmulatedMedia", features=[stillness])
    tab.call("Page.setFontSizes", fontSizes={"standard": text_size})
    return tab


def main():
    faults = []
    with open_browser() as browser:
        for text_size in [20, 24]:
            tab, link = open_phone(browser, text_size), "?case=88888&show=gala"
            for screen in screens(tab, link):
                if misfits := tab.run(MISFITS):
                    faults.append(f"{link} at {text_size}, in {screen}: {', '.join(misfits[:3])}")
    sys.exit("\n".join(faults) or 0)


if __name__ == "__main__":
    main()
