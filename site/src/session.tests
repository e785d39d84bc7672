// Which case a link opens, and what becomes of it at a reload or on starting over.
import test_tabs { css, open_tab }
import ./rules/progress { Phase }
import ./testing/steps { number_shown, open_case, play_to }

with test_tabs

test "a link chooses the case and the show" {
  tab = open_tab("/?case=7&show=gala")
  expect tab.is_visible("Case no. 7") and tab.is_checked("Gala night")
}

test "a link with no show, or an unknown one, opens a matinée, and the numbers end at 99,999" {
  (link, number, show) = each(
    ("?case=99999&show=evening", 99_999, "Evening"),
    ("?case=1", 1, "Matinée"),
    ("?case=7&show=brunch", 7, "Matinée"),
  )
  tab = open_tab("/{link}")
  expect number_shown(tab) == number and tab.is_checked(show)
}

test "a link to case 0 keeps its show, and gets another number" {
  tab = open_tab("/?case=0&show=gala")
  expect 1 <= number_shown(tab) <= 99_999 and tab.is_checked("Gala night")
}

test "a damaged link gives an ordinary case" {
  number = each("", "sausages", "-4", "100000", "99999999999999999999")
  tab = open_tab("/?case={number}&show=brunch")
  expect tab.is_checked("Matinée")
    and tab.texts(css(".case-number")) != ["Case no. {number}".trim()]
  expect tab.count(css(".cast li")) == 4
}

test "until the curtain rises, a reload keeps the case that a link chose" {
  tab = open_tab("/?case=7&show=gala")
  tab.reload()
  expect tab.is_visible("Case no. 7") and tab.is_checked("Gala night")
}

test "a reload doesn't show a friend the same farce again, once they've read a question" {
  tab = play_to(open_case(), :interview)
  tab.reload()
  expect tab.texts(css(".case-number")) != ["Case no. 7"]
}

test "once the curtain has risen, a reload or starting over gives a fresh case, at every step" {
  set_time_limit(120s)
  (goal, step) = each(
    (Phase.show, "Watch"),
    (Phase.gossip, "Listen"),
    (Phase.interview, "Testify"),
    (Phase.report, "Replay"),
  )
  tab = play_to(open_case(), goal)
  expect tab.texts(css(".case-number, [aria-current=step]")) == ["Case no. 7", step]
  if each(true, false) { tab.reload() } else { tab.click("Start over") }
  expect tab.is_visible("Raise the curtain") and tab.texts(css(".case-number")) != ["Case no. 7"]
}
