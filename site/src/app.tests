// The page as a whole, from the playbill to the report.
import test_tabs { css }
import ./testing/matinee_7 { a_muddle }
import ./testing/steps { give_answers, hear_her_out, open_case, play_to }

with test_tabs

test "a whole case can be played on a phone, with the sound on" {
  set_time_limit(120s)
  tab = open_case()
  tab.resize(360, 740)
  tab.click("Sound")
  expect not tab.overflows_horizontally(css("html"))
  play_to(tab, :show)
  expect not tab.overflows_horizontally(css("html"))
  hear_her_out(tab)
  expect not tab.overflows_horizontally(css("html"))
  play_to(tab, :interview)
  expect not tab.overflows_horizontally(css("html"))
  give_answers(tab, a_muddle)
  expect not tab.overflows_horizontally(css("html"))
  expect tab.texts(css(".totals dd")) == ["1", "3", "2", "0"]
}

test "clicking about at random breaks nothing, at any step" {
  set_time_limit(120s)
  (phase, step) =
    each((Phase.show, "Watch"), (Phase.interview, "Testify"), (Phase.report, "Replay"))
  tab = open_case()
  if phase == :report { give_answers(tab, a_muddle) } else { play_to(tab, phase) }
  expect tab.texts(css("[aria-current=step]")) == [step]
  tab.run_random_steps(40)
}
