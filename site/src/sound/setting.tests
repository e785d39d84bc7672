import test_tabs { css, open_tab }

with test_tabs

test "sound is off until it's asked for, and then stays on" {
  tab = open_tab("/")
  expect tab.attribute("Sound", "aria-pressed") == "false"
  tab.click("Sound")
  tab.reload()
  expect tab.attribute("Sound", "aria-pressed") == "true"
}

test "a notice says so if the choice of sound can't be saved" {
  tab = open_tab("/")
  tab.set_storage_full(true)
  tab.click("Sound")
  expect tab.attribute("Sound", "aria-pressed") == "true"
  expect tab.has_text(css("body"), "couldn't be saved")

  // In the house, the notice's button would be painted purple behind its dark text.
  expect tab.is_visible("Dismiss") and not tab.has_text(css(".house"), "Dismiss")
}

test "turning the sound off reaches the other tabs, even if storage is full" {
  (first, second) = (open_tab("/"), open_tab("/"))
  first.click("Sound")
  expect second.attribute("Sound", "aria-pressed") == "true"
  first.set_storage_full(true)
  first.click("Sound")
  expect second.attribute("Sound", "aria-pressed") == "false"
}
