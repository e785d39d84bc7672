import test_tabs { css, wait }
import ./visits { hear_her_out, meet_bystander }

with test_tabs

test "she retells the lit beats in order, changing two and leaving out two" {
  tab = meet_bystander()
  hear_her_out(tab)
  expect tab.texts(css(".speech")) == [
    greeting,
    "First up pops Judy, bowing like royalty. In comes Mr. Punch, waving a broom about.",
    "Then along comes the Ghost with the sausages. Best pork, by the look of them. And when the Doctor walloped Mr. Punch with a fish, I felt it in my own teeth.",
    "Next thing, the Doctor creeps up on tiptoe and pinches the sausages, bold as brass! Then the Ghost does that balancing act with a fish. My Harold tried that once. We don’t speak of it.",
    "Then Mr. Punch flings a broom through the air, and the Doctor makes the catch. Could have had an eye out. Up flies a lid, “Boo!”, and Mr. Punch jumps a mile, poor thing. So did my ice cream.",
    "And to top it all, up comes that crocodile in a crown and snaps the sausages off the Ghost. The teeth on it!",
    farewell,
  ]
}

test "a double click skips nothing that she says" {
  set_time_limit(120s)
  tab = meet_bystander()
  tab.double_click("Go on…")
  expect tab.has_text(css(".log"), "First up pops Judy")
}

test "on a phone, a double click doesn't scroll her false account of the theft out of sight" {
  set_time_limit(120s)
  tab = meet_bystander()
  tab.resize(375, 553)
  for reply in ["Go on…", "You don’t say!"] {
    tab.click(reply)
    wait(1s)
  }

  tab.double_click("And then?")
  wait(1s)
  theft = tab.bounding_box(css(".speech", showing: "the Doctor creeps up"))
  expect theft.y >= tab.bounding_box(css(".log")).y
}
