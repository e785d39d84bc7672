import test_tabs { BrowserTab, css, wait }
import ../motion/pose { Pose }
import ../rules/inquiry { Inquiry }
import ../rules/troupe { Prop, Puppet }
import ./visits { give_answers, meet_constable }

with test_tabs

// Answers a matinée truly, and watches the replay of one answer to its end.
fn watch_replay(case_number: Int, question: Int) -> BrowserTab {
  tab = meet_constable(:matinee, case_number)
  give_answers(tab, Inquiry(:matinee, case_number).questions.map(it => it.truth.title()))
  tab.click("{question + 1}. Right")
  wait(10s)
  expect tab.count(css(".ring")) == 2
  tab
}

// The numbers in an attribute of something that's drawn in the real moment.
fn numbers_in(tab: BrowserTab, selector: Str, attribute: Str) -> List<F64> {
  value = tab.attribute(css(".real {selector}"), attribute) else panic("it has no such attribute")
  spaced = value.replace("(", " ").replace(")", " ")
  spaced.words().list().filter_map(word => word.to_float())
}

fn is_drawn_holding(tab: BrowserTab, puppet: Puppet, prop: Prop) -> Bool {
  body = "[data-puppet={puppet.name}]"
  hand = "{body} > circle:first-of-type"
  [x, y, width, size, lean] = numbers_in(tab, body, "transform") else panic("that isn't a pose")
  grip = Pose { x, y, facing: width / size, size, lean }.locate(
    numbers_in(tab, hand, "cx")[0],
    numbers_in(tab, hand, "cy")[0],
  )
  at = numbers_in(tab, "[data-prop={prop.name}]", "transform")
  (at[0] - grip.x).abs() + (at[1] - grip.y).abs() < 1.0
}

test "the replay of who caught the carrot shows the catch" {
  tab = watch_replay(10, question: 0)
  expect tab.texts(css(".comparison h3"))
    == ["An object was thrown across the stage. Who caught it?"]
  expect is_drawn_holding(tab, :ghost, :carrot)
}
