// What a tab shows and keeps when storage is full or damaged.
import test_tabs { css }
import ../testing/matinee_7 { a_muddle, muddled_record }
import ../testing/records {
  bars, numbers_in_record, record_notes, reload_record, seen_notice, unsaved_notice,
}
import ../testing/steps {
  finish_another, finish_with_storage_full, give_answers, hurry_to_report, number_shown, open_case,
  play_to,
}

with test_tabs

test "the report still comes if the record is damaged, or can't be saved" {
  tab = play_to(open_case(), :interview)
  if each(true, false) {
    tab.store(:local, "casebook", "sausages")
  } else {
    tab.set_storage_full(true)
  }

  give_answers(tab, a_muddle)
  expect tab.texts(css(".totals dd")) == ["1", "3", "2", "0"]
  expect bars(tab) == muddled_record
}

test "the show and the report still come if storage is damaged or full before the curtain rises" {
  tab = open_case()
  trouble = each("casebook", "viewings", "full")
  if trouble == "full" {
    tab.set_storage_full(true)
  } else {
    tab.store(:local, trouble, "sausages")
  }

  play_to(tab, :show)
  expect not tab.has_text(css("body"), "couldn't be saved")
  give_answers(tab, a_muddle)
  expect tab.texts(css(".totals dd")) == ["1", "3", "2", "0"]
  expect bars(tab) == muddled_record and not tab.is_visible(seen_notice)
  expect tab.has_text(css(".record"), "couldn’t be saved") == (trouble == "full")
  expect not tab.is_visible("Dismiss")
}

test "every statement that can't be saved says so, and is saved with the next that can be" {
  set_time_limit(120s)
  tab = finish_with_storage_full(open_case())
  expect record_notes(tab) == ["Your record, over 1 case", unsaved_notice]
  finish_another(tab)
  expect record_notes(tab) == ["Your record, over 2 cases", unsaved_notice]
  tab.set_storage_full(false)
  finish_another(tab)
  expect record_notes(tab) == ["Your record, over 3 cases"]
  expect reload_record(tab) == ["Your record, over 3 cases"]
}

test "a statement that's waiting is in that tab's record until a reload, and can then count again" {
  set_time_limit(120s)
  tab = finish_with_storage_full(open_case())
  tab.click("Take another case")
  tab.click("Your record")
  expect record_notes(tab) == ["Your record, over 1 case"]
  tab.click("Close")
  tab.set_storage_full(false)
  tab.reload()
  expect tab.is_visible("Raise the curtain") and not tab.is_visible("Your record")

  tab.visit("/?case=7&show=matinee")
  expect record_notes(hurry_to_report(tab)) == ["Your record, over 1 case"]
}

test "a second viewing's statement doesn't save those that are waiting" {
  set_time_limit(120s)
  tab = finish_with_storage_full(open_case())
  tab.set_storage_full(false)
  tab.click("Take another case")
  play_to(open_case(:matinee, number_shown(tab)), :show).close()
  expect record_notes(hurry_to_report(tab)) == ["Your record, over 1 case", seen_notice]
  expect numbers_in_record(tab) == []
  finish_another(tab)
  expect numbers_in_record(tab).has(7)
}
