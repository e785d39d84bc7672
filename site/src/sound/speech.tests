import random
import test_tabs { BrowserTab, css, wait }
import ../testing/steps { hear_her_out, open_case, play_to, reply_to_her }

// She never comes to the end of a speech by herself.
shared type FakeVoice { saying: Text? = none }

FakeVoice is Voice {
  fn say(edit self, words: Str) { @saying = words }

  fn stop(edit self) { @saying = none }
}

with test_tabs, Voice = FakeVoice {}

fn is_speaking() -> Bool { Voice.saying is not none }

// Takes a tab to her first remark, with the sound on.
fn listen_to_her() -> BrowserTab {
  tab = play_to(open_case(), :gossip)
  tab.click("Sound")
  reply_to_her(tab)
}

test "she reads each speech aloud, and stops when the witness moves on" {
  set_time_limit(120s)
  tab = listen_to_her()
  way_out = each("Make your excuses", "Face the constable", "Start over", "Sound")
  if way_out == "Face the constable" { hear_her_out(tab) }
  expect Voice.saying == tab.texts(css(".speech")).last()
  tab.click(way_out)
  wait(1s)
  expect not is_speaking()
}

// The tabs share one fake voice, which a real second tab would stop by itself.
fn set_sound_in_another_tab(tab: BrowserTab, is_on: Bool) { tab.store(:local, "sound", "{is_on}") }

test "she stops as soon as another tab turns the sound off" {
  set_time_limit(120s)
  tab = listen_to_her()
  expect is_speaking()
  set_sound_in_another_tab(tab, false)
  expect not is_speaking()
  tab.click("Make your excuses")
  expect tab.is_visible("Question 1 of 6") and not is_speaking()
}

test "a tab where she isn't speaking doesn't cut her off in another" {
  set_time_limit(120s)
  _ = listen_to_her()
  play_to(open_case(:matinee, 3), :show).click("Start over")
  expect is_speaking()
}

type Step = reply | press_sound | press_sound_with_storage_full | press_sound_in_another_tab

test "she's speaking exactly while the sound is on and the witness is with her" {
  set_time_limit(120s)
  seed = each(1..=4)
  var rng = random.new(seed), is_wanted = false
  tab = play_to(open_case(), :gossip)
  for _ in 0..40 {
    match Step.all[rng.below(Step.all.size)] {
      :reply => if tab.count(css(".reply")) < 5 { reply_to_her(tab) }
      :press_sound => {
        tab.click("Sound")
        is_wanted = not is_wanted
      }
      :press_sound_with_storage_full => {
        tab.set_storage_full(true)
        tab.click("Sound")
        tab.set_storage_full(false)
        if tab.is_visible("Dismiss") { tab.click("Dismiss") }
        is_wanted = not is_wanted
      }
      :press_sound_in_another_tab => {
        is_wanted = tab.stored(:local, "sound") != "true"
        set_sound_in_another_tab(tab, is_wanted)
      }
    }

    expect tab.attribute("Sound", "aria-pressed") == "{is_wanted}"
    expect Voice.saying == if is_wanted { tab.texts(css(".speech")).last() } else { none }
  }

  if not is_wanted { tab.click("Sound") }
  expect is_speaking()

  // A page that's unloading can't reach the fake, so test/real_tabs.py has the other ways out.
  tab.click(if seed % 2 == 0 { "Start over" } else { "Make your excuses" })
  wait(1s)
  expect not is_speaking()
}
