import test_tabs { css, wait }
import ../rules/case { Case }
import ../testing/matinee_7 { the_truth }
import ../testing/steps { give_answers, hear_her_out, open_case, play_to, reply_to_her }

with test_tabs

test "she retells the lit beats in order, changing two and leaving out two" {
  tab = hear_her_out(open_case())
  expect tab.texts(css(".speech")) == [
    greeting,
    "First up pops Judy, bowing like royalty. In comes Mr. Punch, waving a broom about.",
    "Then along comes the Ghost with the sausages. Best pork, by the look of them. And when the Doctor walloped Mr. Punch with a fish, I felt it in my own teeth.",
    "Next thing, the Doctor creeps up on tiptoe and pinches the sausages, bold as brass! Then the Ghost does that balancing act with a fish. My Harold tried that once. We don’t speak of it.",
    "Then Mr. Punch flings a broom through the air, and the Doctor makes the catch. Could have had an eye out. Up flies a lid, “Boo!”, and Mr. Punch jumps a mile, poor thing. So did my ice cream.",
    "And to top it all, up comes that crocodile in a crown and snaps the sausages off the Ghost. The teeth on it!",
    farewell,
  ]
}

test "a double click skips nothing that she says" {
  set_time_limit(120s)
  tab = play_to(open_case(), :gossip)
  tab.double_click("Go on…")
  expect tab.has_text(css(".log"), "First up pops Judy")
}

test "on a phone, a double click doesn't scroll her false account of the theft out of sight" {
  set_time_limit(120s)
  tab = play_to(open_case(), :gossip)
  tab.resize(375, 553)
  for reply in ["Go on…", "You don’t say!"] {
    tab.click(reply)
    wait(1s)
  }

  tab.double_click("And then?")
  wait(1s)
  theft = tab.bounding_box(css(".speech", showing: "the Doctor creeps up"))
  expect theft.y >= tab.bounding_box(css(".log")).y
}

// The top 32 pixels of the conversation fade out, and a speech's words start 16 below its top.
const unreadable_height = 16.0

test "however a reply is pressed twice, each speech in turn can be read from its start" {
  set_time_limit(120s)
  (press, width, height) = each(("click", 1280, 800), ("tap", 320, 480), ("enter", 667, 320))

  // This case has one of her longest speeches.
  tab = play_to(open_case(:matinee, 1683), :gossip)
  tab.resize(width, height)
  reply = css(".conversation .primary")
  for speech in speeches_for(Inquiry(Case(:matinee, 1683)))[1..] {
    match press {
      "click" => tab.double_click(reply)
      "tap" => for _ in 0..2 { tab.tap(reply) }
      else => for _ in 0..2 { tab.press(press) }
    }

    wait(1s)
    expect tab.texts(css(".speech:last-child")) == [speech]
    top = tab.bounding_box(css(".speech:last-child")).y
    expect top >= tab.bounding_box(css(".log")).y + unreadable_height
    expect 0.0 <= top < F64(height) - 50.0
  }
}

const excuses = "Make your excuses"

test "the excuses are there from her greeting until her goodbye, and on no other screen" {
  tab = open_case()
  expect not tab.is_visible(excuses)
  play_to(tab, :show)
  expect not tab.is_visible(excuses)
  play_to(tab, :gossip)
  for reply in replies {
    expect tab.texts(css(".conversation button")) == [reply, excuses]
    reply_to_her(tab)
  }

  expect tab.texts(css(".speech:last-child")) == [farewell]
  expect tab.texts(css(".conversation button")) == ["Face the constable"]
  tab.click("Face the constable")
  expect not tab.is_visible(excuses)
  give_answers(tab, the_truth)
  expect tab.is_visible("A perfect witness.") and not tab.is_visible(excuses)
}

test "excuses at her greeting lead to the first question, and are for that visit only" {
  tab = play_to(open_case(), :gossip)
  tab.click(excuses)
  expect tab.texts(css(".statement h2 > *"))
    == ["Question 1 of 6", "What was the Doctor carrying, upon arrival?"]
  expect tab.texts(css(".lineup label")) == ["Lollipop", "Fish", "Boot", "Frying pan"]
  expect tab.count(css(".lineup input:checked")) == 0

  tab.click("Start over")
  play_to(tab, :gossip)
  expect tab.texts(css(".speech")) == [greeting]
  expect tab.texts(css(".conversation button")) == ["Go on…", excuses]
}

test "excuses are ignored within half a second of a reply" {
  tab = play_to(open_case(), :gossip)
  tab.click("Go on…")
  (too_soon, later) = each((200ms, 1s), (490ms, 20ms))
  wait(too_soon)
  tab.click(excuses)
  expect tab.is_visible("You don’t say!")
  wait(later)
  expect not tab.is_visible("Question 1 of 6")
  tab.click(excuses)
  expect tab.is_visible("Question 1 of 6")
}

test "pressing Enter again and again still hears her out" {
  tab = play_to(open_case(), :gossip)
  for speech in speeches_for(Inquiry(Case(:matinee, 7))) {
    expect tab.texts(css(".speech:last-child")) == [speech]
    tab.press("enter")
    wait(1s)
  }

  expect tab.is_visible("Question 1 of 6")
}

test "on a phone both buttons are in view, and the excuses are next by Tab" {
  set_time_limit(120s)
  tab = play_to(open_case(:gala, 1), :gossip)
  tab.resize(390, 664)
  for label in ["Go on…", excuses] {
    box = tab.bounding_box(label)
    expect box.x >= 0.0 and box.x + box.width <= 390.0
    expect box.y >= 0.0 and box.y + box.height <= 664.0
  }

  expect not tab.overflows_horizontally(css("html"))
  tab.press("enter")
  wait(1s)
  expect tab.texts(css(".reply")) == ["Go on…"]
  tab.press("tab")
  expect tab.is_focused(excuses)
  tab.press("enter")
  expect tab.is_focused(css(".statement h2"))
  expect tab.texts(css(".statement h2 > *"))
    == ["Question 1 of 12", "What was Judy carrying, upon arrival?"]
}

test "every reply fits beside the excuses, and covers the place where the first one was" {
  set_time_limit(120s)
  tab = play_to(open_case(), :gossip)
  tab.resize(each(320, 390, 720, 1280), 800)
  first = tab.bounding_box("Go on…")
  for _ in 0..6 {
    reply_to_her(tab)
    box = tab.bounding_box(css(".conversation .primary"))
    expect box.x == first.x and box.y == first.y and box.width >= first.width
    expect not tab.overflows_horizontally(css("html, .conversation button"))
  }
}
