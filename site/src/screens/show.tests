import test_tabs { css, wait }
import ./visits { start_show }

with test_tabs

test "the stage acts out the play, and tells a screen reader the same" {
  tab = start_show()
  wait(15s)
  expect tab.texts(css(".show [role=status]")) == ["The Doctor walloped Mr. Punch with a fish."]
  expect tab.count(css(".busy > *")) == 3
  expect tab.count(css(".busy > :is([data-puppet=doctor], [data-puppet=punch], [data-prop=fish])"))
    == 3
  expect tab.texts(css(".shout")) == ["BONK!"]
}

test "a blackout gives nothing away" {
  tab = start_show()
  wait(18s)
  expect tab.count(css("[data-puppet], [data-prop]")) == 7
  wait(3s)
  expect tab.count(css("[data-puppet], [data-prop]")) == 0
  expect tab.texts(css(".show [role=status]")) == ["The lights went out."]
}

test "nothing is missed during a pause, or while the tab is hidden" {
  tab = start_show()
  wait(14s)
  expect tab.count(css(".closed")) == 0
  tab.click("Pause")
  wait(1m)
  expect tab.is_visible("No peeking.") and tab.count(css(".closed")) == 1
  tab.click("Resume")
  tab.hide()
  wait(1m)
  tab.show()
  wait(1s)
  expect tab.texts(css(".show [role=status]")) == ["The Doctor walloped Mr. Punch with a fish."]
  wait(3s)
  expect tab.has_text(css(".show [role=status]"), "Judy crept up")
}

test "starting over stops the show, and opens a different case" {
  tab = start_show()
  wait(5s)
  tab.click("Start over")
  wait(1m)
  expect tab.is_visible("Raise the curtain")
  expect tab.texts(css(".case-number")) != ["Case no. 7"] and not tab.address().contains("case")
}
