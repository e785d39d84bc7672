import test_tabs { BrowserTab, css, open_tab }
import ../testing/steps { give_first_choice, hear_her_out, play_to }

with test_tabs

// Plays a gala night from the playbill to the report, and returns all that was said and asked.
fn transcript(tab: BrowserTab) -> List<Text> {
  var lines = hear_her_out(tab).texts(css(".speech"))
  play_to(tab, :interview)
  for _ in 0..12 {
    lines.append(tab.texts(css("#question, .lineup label")))
    give_first_choice(tab)
  }

  lines
}

test "a friend who follows the link gets the very same case" {
  set_time_limit(120s)
  tab = open_tab("/")
  tab.click("Gala night")
  mine = transcript(tab)
  expect tab.count(css("[role=tab]")) == 12
  tab.click("Try this case on a friend")
  (_, query) = (tab.copied() else "").cut('?')
  expect transcript(open_tab("/?{query else ""}", browser: "friend")) == mine

  tab.click("Take another case")
  expect tab.is_checked("Gala night") and transcript(tab) != mine
  expect tab.is_visible("Your record, over 2 cases")
}
