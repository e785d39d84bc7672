import test_tabs { BrowserTab, css, open_tab, wait }
import ./screens/visits { hear_her_out, meet_bystander, reply_to_her }

// She never comes to the end of a speech by herself.
shared type FakeVoice { saying: Text? = none }

FakeVoice is Voice {
  fn say(edit self, words: Str) { @saying = words }

  fn stop(edit self) { @saying = none }
}

with test_tabs, Voice = FakeVoice {}

fn is_speaking() -> Bool { Voice.saying is not none }

// Takes a tab to her first remark, with the sound on.
fn listen_to_her() -> BrowserTab {
  tab = meet_bystander()
  tab.click("Sound")
  reply_to_her(tab)
  tab
}

test "she reads each speech aloud, and stops when the witness moves on" {
  set_time_limit(120s)
  tab = listen_to_her()
  way_out = each("Make your excuses", "Face the constable", "Start over", "Sound")
  if way_out == "Face the constable" { hear_her_out(tab) }
  expect Voice.saying == tab.texts(css(".speech")).last()
  tab.click(way_out)
  wait(1s)
  expect not is_speaking()
}

// The tabs share one fake voice, which a real second tab would stop by itself.
fn set_sound_in_another_tab(tab: BrowserTab, is_on: Bool) { tab.store(:local, "sound", "{is_on}") }

test "she stops as soon as another tab turns the sound off" {
  set_time_limit(120s)
  tab = listen_to_her()
  expect is_speaking()
  set_sound_in_another_tab(tab, false)
  expect not is_speaking()
  tab.click("Make your excuses")
  expect tab.is_visible("Question 1 of 6") and not is_speaking()
}
