import test_tabs { BrowserTab, css, open_tab, wait }
import ./screens/visits { hear_her_out, meet_bystander, reply_to_her }

// She never comes to the end of a speech by herself.
shared type FakeVoice { saying: Text? = none }

FakeVoice is Voice {
  fn say(edit self, words: Str) { @saying = words }

  fn stop(edit self) { @saying = none }
}

with test_tabs, Voice = FakeVoice {}

fn is_speaking() -> Bool { Voice.saying is not none }

// Takes a tab to her first remark, with the sound on.
fn listen_to_her() -> BrowserTab {
  tab = meet_bystander()
  tab.click("Sound")
  reply_to_her(tab)
  tab
}

test "she reads each speech aloud, and stops when the witness moves on" {
  set_time_limit(120s)
  tab = listen_to_her()
  way_out = each("Make your excuses", "Face the constable", "Start over", "Sound")
  if way_out == "Face the constable" { hear_her_out(tab) }
  expect Voice.saying == tab.texts(css(".speech")).last()
  tab.click(way_out)
  wait(1s)
  expect not is_speaking()
}
