// A case that was saved before the page took guesses keeps its counts, in the first three bars.
import test_tabs { css, open_tab }
import ../testing/matinee_3 { take_her_word_for_the_box }
import ../testing/matinee_7 { old_bars, old_record, the_truth }
import ../testing/records {
  StoredEntry, StoredMark, bars, could_be_luck, luck_line, no_misses, seen_notice, stored_record,
}
import ../testing/steps { give_answers, open_case }

with test_tabs

const one_older = "1 older case is only in the first three bars."

test "an old record still opens, and its cases count as seen" {
  open_tab("/").store(:local, "casebook", old_record)
  tab = give_answers(open_case(), the_truth)
  expect bars(tab) == old_bars and tab.is_visible(seen_notice)
  expect tab.is_visible(one_older) and tab.texts(css(".luck")) == [no_misses]
}

test "an older case keeps its counts beside a new one, in the first three bars only" {
  open_tab("/").store(:local, "casebook", old_record)
  tab = take_her_word_for_the_box(open_case(:matinee, 3))
  expect tab.is_visible("Your record, over 2 cases") and tab.texts(css(".older")) == [one_older]
  expect bars(tab)
    == ["1 right, 3 planted", "3 right, 1 lapse", "2 right, 2 lapses", "5 right", "1 planted"]
  expect tab.texts(css(".luck")) == [luck_line("1 time out of 1", "0.5", could_be_luck)]

  in_report = tab.texts(css(".record"))
  tab.reload()
  tab.click("Your record")
  expect tab.texts(css(".record")) == in_report
}

test "two older cases are spoken of in the plural" {
  tab = give_answers(open_case(), the_truth)
  marks: List<StoredMark> = [StoredMark { treatment: "changed", verdict: "lapse" }]
  entries = [1, 2].map(case_number => StoredEntry { bill: :gala, case_number, marks })
  tab.store(:local, "casebook", stored_record(entries))
  expect tab.texts(css(".older")) == ["2 older cases are only in the first three bars."]
}
