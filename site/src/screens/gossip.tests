import test_tabs { css, wait }
import ./visits { hear_her_out, meet_bystander }

with test_tabs

test "she retells the lit beats in order, changing two and leaving out two" {
  tab = meet_bystander()
  hear_her_out(tab)
  expect tab.texts(css(".speech")) == [
    greeting,
    "First up pops Judy, bowing like royalty. In comes Mr. Punch, waving a broom about.",
    "Then along comes the Ghost with the sausages. Best pork, by the look of them. And when the Doctor walloped Mr. Punch with a fish, I felt it in my own teeth.",
    "Next thing, the Doctor creeps up on tiptoe and pinches the sausages, bold as brass! Then the Ghost does that balancing act with a fish. My Harold tried that once. We don’t speak of it.",
    "Then Mr. Punch flings a broom through the air, and the Doctor makes the catch. Could have had an eye out. Up flies a lid, “Boo!”, and Mr. Punch jumps a mile, poor thing. So did my ice cream.",
    "And to top it all, up comes that crocodile in a crown and snaps the sausages off the Ghost. The teeth on it!",
    farewell,
  ]
}

test "a double click skips nothing that she says" {
  set_time_limit(120s)
  tab = meet_bystander()
  tab.double_click("Go on…")
  expect tab.has_text(css(".log"), "First up pops Judy")
}

test "on a phone, a double click doesn't scroll her false account of the theft out of sight" {
  set_time_limit(120s)
  tab = meet_bystander()
  tab.resize(375, 553)
  for reply in ["Go on…", "You don’t say!"] {
    tab.click(reply)
    wait(1s)
  }

  tab.double_click("And then?")
  wait(1s)
  theft = tab.bounding_box(css(".speech", showing: "the Doctor creeps up"))
  expect theft.y >= tab.bounding_box(css(".log")).y
}

// The top 32 pixels of the conversation fade out, and a speech's words start 16 below its top.
const unreadable_height = 16.0

test "however a reply is pressed twice, each speech in turn can be read from its start" {
  set_time_limit(120s)
  (press, width, height) = each(("click", 1280, 800), ("tap", 320, 480), ("enter", 667, 320))

  // This case has one of her longest speeches.
  tab = meet_bystander(:matinee, 1683)
  tab.resize(width, height)
  reply = css(".conversation button")
  for speech in speeches_for(Inquiry(:matinee, 1683))[1..] {
    match press {
      "click" => tab.double_click(reply)
      "tap" => for _ in 0..2 { tab.tap(reply) }
      else => for _ in 0..2 { tab.press(press) }
    }

    wait(1s)
    expect tab.texts(css(".speech:last-child")) == [speech]
    top = tab.bounding_box(css(".speech:last-child")).y
    expect top >= tab.bounding_box(css(".log")).y + unreadable_height
    expect 0.0 <= top < F64(height) - 50.0
  }
}
