// The page never chooses a number that this browser has seen, while another is left.
import test_tabs { BrowserTab, open_blank_tab }
import ../rules/case { last_case_number }
import ../testing/records { StoredEntry, stored_record, stored_viewings }
import ../testing/steps { hurry_to_report, number_shown, open_case, play_to }

with test_tabs

fn record_of(galas: [Int]) -> Text {
  stored_record(galas.map(it => StoredEntry { bill: :gala, case_number: it }))
}

fn browser_that_has_seen(galas: [Int], evenings: [Int]) -> BrowserTab {
  tab = open_blank_tab()
  tab.store(:local, "casebook", record_of(galas))
  tab.store(:local, "viewings", stored_viewings(:evening, evenings))
  tab
}

fn numbers(first: Int, last: Int) -> List<Int> { List.filled_by(last - first + 1, i => first + i) }

test "with 20,000 numbers seen, the page chooses none of them, but a link still opens one" {
  set_time_limit(120s)
  tab = browser_that_has_seen(numbers(1, 1_000), numbers(1_001, 20_000))
  for _ in 0..40 {
    tab.visit("/")
    expect number_shown(tab) > 20_000
  }

  var risen = Set<Int>()
  for _ in 0..40 {
    risen.add(number_shown(tab))
    play_to(tab, :show)
    tab.click("Start over")
    expect number_shown(tab) > 20_000 and not risen.has(number_shown(tab))
  }

  tab.visit("/?case=7&show=gala")
  expect number_shown(tab) == 7 and tab.is_checked("Gala night")
}

// The record has the first ten numbers.
fn browser_with_only(left: [Int]) -> BrowserTab {
  browser_that_has_seen(
    numbers(1, 10),
    numbers(11, last_case_number).filter(it => not left.has(it)),
  )
}

test "however the page comes to choose, it finds the one number that's left" {
  set_time_limit(120s)
  tab = browser_with_only([500, last_case_number])
  tab.visit("/?case=500&show=matinee")
  route = each("no link", "bad link", "reload", "start over", "with storage full", "another case")
  tab.set_storage_full(route == "with storage full")
  if route == "another case" { hurry_to_report(tab) } else { play_to(tab, :show) }
  match route {
    "no link" => tab.visit("/")
    "bad link" => tab.visit("/?case=sausages")
    "reload" => tab.reload()
    "another case" => tab.click("Take another case")
    else => tab.click("Start over")
  }

  expect number_shown(tab) == last_case_number
}

test "a tab that was frozen while others played doesn't offer what they saw" {
  set_time_limit(120s)
  tab = open_case()
  play_to(tab, :show)
  (key, text) = each(
    ("casebook", record_of(numbers(1, last_case_number - 1))),
    ("viewings", stored_viewings(:evening, numbers(1, last_case_number - 1))),
  )
  tab.store(:local, key, text, is_heard: false)
  tab.click("Start over")
  expect number_shown(tab) == last_case_number
}

test "once every number has been seen, the page still offers a case" {
  set_time_limit(120s)
  tab = browser_with_only([])
  tab.visit("/")
  play_to(tab, :show)
  tab.click("Start over")
  expect 1 <= number_shown(tab) <= last_case_number and tab.is_visible("Raise the curtain")
}
