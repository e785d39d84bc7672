import test_tabs { BrowserTab, css, wait }
import ../rules/bill { Bill }
import ../rules/case { Case }
import ../rules/inquiry { Inquiry }
import ../testing/steps { open_case, play_to }

with test_tabs

test "the stage acts out the play, and tells a screen reader the same" {
  tab = play_to(open_case(), :show)
  wait(15s)
  expect tab.texts(css(".show [role=status]")) == ["The Doctor walloped Mr. Punch with a fish."]
  expect tab.count(css(".busy > *")) == 3
  expect tab.count(css(".busy > :is([data-puppet=doctor], [data-puppet=punch], [data-prop=fish])"))
    == 3
  expect tab.texts(css(".shout")) == ["BONK!"]
}

test "a blackout gives nothing away" {
  tab = play_to(open_case(), :show)
  wait(18s)
  expect tab.count(css("[data-puppet], [data-prop]")) == 7
  wait(3s)
  expect tab.count(css("[data-puppet], [data-prop]")) == 0
  expect tab.texts(css(".show [role=status]")) == ["The lights went out."]
}

test "nothing is missed during a pause, or while the tab is hidden" {
  tab = play_to(open_case(), :show)
  wait(14s)
  expect tab.count(css(".closed")) == 0
  tab.click("Pause")
  wait(1m)
  expect tab.is_visible("No peeking.") and tab.count(css(".closed")) == 1
  tab.click("Resume")
  tab.hide()
  wait(1m)
  tab.show()
  wait(1s)
  expect tab.texts(css(".show [role=status]")) == ["The Doctor walloped Mr. Punch with a fish."]
  wait(3s)
  expect tab.has_text(css(".show [role=status]"), "Judy crept up")
}

test "starting over stops the show, and opens a different case" {
  tab = play_to(open_case(), :show)
  wait(5s)
  tab.click("Start over")
  wait(1m)
  expect tab.is_visible("Raise the curtain")
  expect tab.texts(css(".case-number")) != ["Case no. 7"] and not tab.address().contains("case")
}

// A stretch of the show that has one caption, and how many frames it lasts.
data Sighting { caption: Text, frames: Int }

fn add_frames(edit sightings: List<Sighting>, caption: Str, frames: Int) {
  if sightings.last()?.caption == caption {
    sightings[sightings.size - 1].frames += frames
  } else {
    sightings.push(Sighting { caption, frames })
  }
}

// Looks at every frame until the bystander comes, and counts those with the curtains fully open.
fn watch(tab: BrowserTab, frame_rate: Int, within: Duration) -> List<Sighting> {
  tab.set_frame_rate(frame_rate)
  var sightings = List<Sighting>(), elapsed = 0s
  while tab.count(css(".conversation")) == 0 {
    wait(1s / frame_rate)
    elapsed += 1s / frame_rate
    expect elapsed < within
    if tab.count(css(".show .parted")) == 1 {
      add_frames(edit sightings, tab.texts(css(".show [role=status]")).join(""), 1)
    }
  }

  sightings
}

fn expect_whole_show(sightings: [Sighting], bill: Bill, frames_per_beat: Int) {
  var expected = List<Sighting>()
  for beat in Inquiry(Case(bill, 7)).play.beats {
    caption: Text = if beat.is_lit { narrate(beat.event).text() } else { "The lights went out." }
    add_frames(edit expected, caption, frames_per_beat)
  }

  expect sightings.map(it => it.caption) == expected.map(it => it.caption)

  // A frame that falls just between two beats may count for either.
  for i, sighting in sightings { expect (sighting.frames - expected[i].frames).abs() <= 1 }
}

test "every moment of every show gets its full time, with the curtains open" {
  (bill, frames_per_beat) = each((Bill.matinee, 15), (Bill.evening, 12), (Bill.gala, 9))
  expect_whole_show(
    watch(play_to(open_case(bill), :show), frame_rate: 5, within: 40s),
    bill,
    frames_per_beat,
  )
}

test "a machine that can't keep up slows the show down, and skips none of it" {
  expect_whole_show(
    watch(play_to(open_case(:gala), :show), frame_rate: 1, within: 3m),
    :gala,
    frames_per_beat: 7,
  )
}
