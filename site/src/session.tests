// What the browser remembers, when there are several tabs and storage is sometimes full.
import test_tabs { BrowserTab, css, open_tab }
import ./screens/visits { hurry_to_report }

with test_tabs

const warning = "This statement couldn’t be saved on this device."

fn open_matinee(number: Int) -> BrowserTab { open_tab("/?case={number}&show=matinee") }

fn finish_another(tab: BrowserTab) {
  tab.click("Take another case")
  hurry_to_report(tab)
}

// The record's heading, and any sentence about the statement in hand.
fn record_notes(tab: BrowserTab) -> List<Text> {
  tab.texts(css(".bars > h2, .bars > p:not(.luck)"))
}

fn reload_record(tab: BrowserTab) -> List<Text> {
  tab.reload()
  tab.click("Your record")
  record_notes(tab)
}

fn finish_with_storage_full() -> BrowserTab {
  tab = open_matinee(7)
  tab.set_storage_full(true)
  hurry_to_report(tab)
  tab
}

test "a tab whose save failed saves again, beside what another tab has saved meanwhile" {
  set_time_limit(120s)
  first = finish_with_storage_full()
  first_notes = record_notes(first)
  first.set_storage_full(false)
  second = open_matinee(3)
  hurry_to_report(second)
  second.close()
  for cases in 3..=5 {
    finish_another(first)
    expect record_notes(first) == ["Your record, over {cases} cases"]
  }

  expect reload_record(first) == ["Your record, over 5 cases"]
  expect first_notes == ["Your record, over 1 case", warning]
}

test "every statement that can't be saved says so, and is saved with the next that can be" {
  set_time_limit(120s)
  tab = finish_with_storage_full()
  expect record_notes(tab) == ["Your record, over 1 case", warning]
  finish_another(tab)
  expect record_notes(tab) == ["Your record, over 2 cases", warning]
  tab.set_storage_full(false)
  finish_another(tab)
  expect record_notes(tab) == ["Your record, over 3 cases"]
  expect reload_record(tab) == ["Your record, over 3 cases"]
}

test "two tabs that take turns after a failed save keep every answer once" {
  set_time_limit(120s)
  first = finish_with_storage_full()
  first.set_storage_full(false)
  second = open_matinee(3)
  hurry_to_report(second)
  finish_another(first)
  finish_another(second)
  for tab in [first, second] {
    expect reload_record(tab) == ["Your record, over 4 cases"]
    words = tab.texts(css(".legend span"))[..3].join(" ")
    expect words.words().list().sum(word => word.to_int() else 0) == 24
  }
}
