import test_tabs { css, open_tab }
import ./testing/matinee_7 { a_muddle }
import ./testing/steps { give_answers, hear_her_out, open_case, play_to }

with test_tabs

test "a link chooses the case and the show" {
  tab = open_tab("/?case=7&show=gala")
  expect tab.is_visible("Case no. 7") and tab.is_checked("Gala night")
}

test "a damaged link gives an ordinary case" {
  number = each("", "sausages", "-4", "100000", "99999999999999999999")
  tab = open_tab("/?case={number}&show=brunch")
  expect tab.is_checked("Matinée")
    and tab.texts(css(".case-number")) != ["Case no. {number}".trim()]
  expect tab.count(css(".cast li")) == 4
}

test "a reload doesn't show a friend the same farce again, once they've read a question" {
  tab = play_to(open_case(), :interview)
  tab.reload()
  expect tab.texts(css(".case-number")) != ["Case no. 7"]
}

test "once the curtain has risen, a reload or starting over gives a fresh case, at every step" {
  set_time_limit(120s)
  (phase, step) = each(
    (Phase.show, "Watch"),
    (Phase.gossip, "Listen"),
    (Phase.interview, "Testify"),
    (Phase.report, "Replay"),
  )
  tab = play_to(open_case(), phase)
  expect tab.texts(css(".case-number, [aria-current=step]")) == ["Case no. 7", step]
  if each(true, false) { tab.reload() } else { tab.click("Start over") }
  expect tab.is_visible("Raise the curtain") and tab.texts(css(".case-number")) != ["Case no. 7"]
}

test "until the curtain rises, a reload keeps the case that a link chose" {
  tab = open_tab("/?case=7&show=gala")
  tab.reload()
  expect tab.is_visible("Case no. 7") and tab.is_checked("Gala night")
}

test "sound is off until it's asked for, and then stays on" {
  tab = open_tab("/")
  expect tab.attribute("Sound", "aria-pressed") == "false"
  tab.click("Sound")
  tab.reload()
  expect tab.attribute("Sound", "aria-pressed") == "true"
}

test "a notice says so if the choice of sound can't be saved" {
  tab = open_tab("/")
  tab.set_storage_full(true)
  tab.click("Sound")
  expect tab.attribute("Sound", "aria-pressed") == "true"
  expect tab.has_text(css("body"), "couldn't be saved")

  // In the house, the notice's button would be painted purple behind its dark text.
  expect tab.is_visible("Dismiss") and not tab.has_text(css(".house"), "Dismiss")
}

test "a whole case can be played on a phone, with the sound on" {
  set_time_limit(120s)
  tab = open_case()
  tab.resize(360, 740)
  tab.click("Sound")
  expect not tab.overflows_horizontally(css("html"))
  play_to(tab, :show)
  expect not tab.overflows_horizontally(css("html"))
  hear_her_out(tab)
  expect not tab.overflows_horizontally(css("html"))
  play_to(tab, :interview)
  expect not tab.overflows_horizontally(css("html"))
  give_answers(tab, a_muddle)
  expect not tab.overflows_horizontally(css("html"))
  expect tab.texts(css(".totals dd")) == ["1", "3", "2", "0"]
}

test "clicking about at random breaks nothing, at any step" {
  set_time_limit(120s)
  (phase, step) =
    each((Phase.show, "Watch"), (Phase.interview, "Testify"), (Phase.report, "Replay"))
  tab = open_case()
  if phase == :report { give_answers(tab, a_muddle) } else { play_to(tab, phase) }
  expect tab.texts(css("[aria-current=step]")) == [step]
  tab.run_random_steps(40)
}
