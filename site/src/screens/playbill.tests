// The dialog that opens the record from the playbill.
import test_tabs { css }
import ../testing/matinee_3 { take_her_word_for_the_box }
import ../testing/matinee_7 {
  a_muddle, give_one_of_each, her_story, muddled_record, one_of_each_record, the_truth,
}
import ../testing/records { bars, could_be_luck, luck_line, seen_notice }
import ../testing/steps { give_answers, open_case }

with test_tabs

test "the playbill opens the record once a case has counted, and that uses nothing up" {
  set_time_limit(120s)
  expect not open_case().is_visible("Your record")
  give_one_of_each(open_case()).close()
  tab = give_answers(open_case(), her_story, guessed: [4, 6])
  expect tab.is_visible("Right about all you swore to.") and tab.is_visible(seen_notice)
  expect tab.texts(css(".totals dd")) == ["4", "0", "0", "2"]

  tab.visit("/?case=3&show=matinee")
  tab.click("Your record")
  expect bars(tab) == one_of_each_record and not tab.is_visible(seen_notice)
  expect tab.texts(css(".luck")) == [luck_line("2 times out of 2", "0.7", could_be_luck)]
  tab.click("Close")
  expect tab.count(css(".record")) == 0 and tab.is_visible("Case no. 3")

  take_her_word_for_the_box(tab)
  expect bars(tab)[3..] == ["6 right, 1 planted", "1 lapse, 1 planted"]
  expect tab.texts(css(".luck")) == [luck_line("3 times out of 3", "1.2", could_be_luck)]
}

test "the playbill's record forgets a second viewing, and keeps the show that was chosen" {
  give_answers(open_case(), a_muddle).close()
  tab = give_answers(open_case(), the_truth)
  tab.click("Take another case")
  tab.click("Gala night")
  case_number = tab.texts(css(".case-number"))
  tab.click("Your record")
  expect bars(tab) == muddled_record and not tab.is_visible(seen_notice)
  tab.click("Close")
  expect tab.is_checked("Gala night") and tab.texts(css(".case-number")) == case_number
}

test "the playbill's record works by keyboard, and fits a phone" {
  set_time_limit(120s)
  tab = give_answers(open_case(), a_muddle, guessed: [1, 2, 3, 4, 5, 6])
  tab.resize(390, 800)
  tab.reload()
  tab.press("tab")
  for closing_key in ["escape", "enter"] {
    tab.press("enter")
    box = tab.bounding_box(css("dialog"))
    expect box.x >= 0.0 and box.x + box.width <= 390.0
    expect tab.is_focused("Close") and not tab.overflows_horizontally(css("dialog"))
    tab.press(closing_key)
    expect tab.count(css("dialog")) == 0 and tab.is_focused("Your record")
  }
}
