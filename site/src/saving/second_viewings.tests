// A statement counts only if it follows the first raising of its case's curtain in this browser.
import test_tabs { BrowserTab, css }
import ../rules/progress { Phase }
import ../testing/matinee_7 {
  a_muddle, muddled_record, old_bars, old_record, the_truth, true_record,
}
import ../testing/records { bars, empty_notice, seen_notice }
import ../testing/steps { give_answers, make_excuses, open_case, play_to, reply_to_her }

with test_tabs

test "the record is kept, and a second try at a case doesn't improve it" {
  first = give_answers(open_case(), a_muddle)
  expect bars(first) == muddled_record
  first.close()
  second = give_answers(open_case(), the_truth)
  expect second.is_visible("Your record, over 1 case")
  expect bars(second) == muddled_record
}

test "a statement doesn't count if the witness started over and opened the link again" {
  tab = play_to(open_case(), :show)
  tab.click("Start over")
  tab.visit("/?case=7&show=matinee")
  give_answers(tab, the_truth)
  expect tab.texts(css(".totals dd")) == ["6", "0", "0", "0"] and tab.count(css("[role=tab]")) == 6
  expect bars(tab) == [] and tab.count(css(".bar")) == 0
  expect tab.is_visible(seen_notice) and tab.is_visible(empty_notice)
  expect tab.texts(css(".bars > *")) == ["Your record", seen_notice, empty_notice]
}

test "neither a playbill nor another show with the same number uses a case up" {
  open_case().close()
  play_to(open_case(:evening), :show).close()
  tab = give_answers(open_case(), the_truth)
  expect tab.is_visible("Your record, over 1 case")
  expect bars(tab) == true_record
  expect not tab.is_visible(seen_notice) and not tab.is_visible(empty_notice)
}

test "of two tabs, the one that raised the curtain first counts, though it finishes last" {
  (first, second) = (open_case(), open_case())
  play_to(first, :show)
  give_answers(second, the_truth)
  expect second.is_visible(seen_notice) and second.is_visible(empty_notice)

  give_answers(first, a_muddle)
  expect first.is_visible("Your record, over 1 case") and not first.is_visible(seen_notice)
  expect bars(first) == muddled_record
  expect bars(second) == muddled_record and second.is_visible(seen_notice)
}

test "a statement counts exactly when no earlier visit raised the curtain, however that one ended" {
  set_time_limit(120s)

  // A playbill that's been open all along was loaded before there was anything to remember.
  waiting: BrowserTab? = if each(false, true) { open_case() } else { none }
  phase = each(Phase.all)
  earlier = open_case()
  if phase == :report { give_answers(earlier, a_muddle) } else { play_to(earlier, phase) }
  match each("start over", "reload", "close", "stay") {
    "start over" => earlier.click(if phase == :playbill { "Evening" } else { "Start over" })
    "reload" => earlier.reload()
    "close" => earlier.close()
    else => earlier.hide()
  }

  tab = waiting else open_case()
  record = tab.stored(:local, "casebook")
  give_answers(tab, the_truth)
  expected: List<Text> = match phase {
    :playbill => true_record
    :report => muddled_record
    else => []
  }

  expect bars(tab) == expected
  expect (tab.stored(:local, "casebook") == record) == (phase != :playbill)
  expect tab.is_visible(seen_notice) == (phase != :playbill)
  expect tab.is_visible(empty_notice) == expected.is_empty()
}

test "a second viewing is still known for one if the record is damaged, or storage has filled up" {
  play_to(open_case(), :show).close()
  tab = open_case()
  if each(true, false) {
    tab.store(:local, "casebook", "sausages")
  } else {
    tab.set_storage_full(true)
  }

  give_answers(tab, the_truth)
  expect tab.is_visible(seen_notice) and tab.is_visible(empty_notice)
}

test "the report says so if an older page, in another tab, has recorded the same case meanwhile" {
  tab = play_to(open_case(), :interview)
  tab.store(:local, "casebook", old_record)
  give_answers(tab, the_truth)
  expect bars(tab) == old_bars and tab.is_visible(seen_notice)
}

test "a statement counts after excuses, and its link still gives her whole story" {
  set_time_limit(120s)
  tab = make_excuses(open_case(), after_replies: 5)
  give_answers(tab, a_muddle)
  expect tab.texts(css(".totals dd")) == ["1", "3", "2", "0"]
  expect bars(tab) == muddled_record
  tab.click("Try this case on a friend")
  expect (tab.copied() else "").ends_with("?case=7&show=matinee")

  tab.visit("/?case=7&show=matinee")
  for _ in 0..6 { reply_to_her(tab) }
  tab.click("Face the constable")
  give_answers(tab, the_truth)
  expect tab.texts(css(".totals dd")) == ["6", "0", "0", "0"] and tab.is_visible(seen_notice)
  expect bars(tab) == muddled_record
}

test "excuses don't make a second viewing count" {
  play_to(open_case(), :show).close()
  tab = make_excuses(open_case())
  give_answers(tab, the_truth)
  expect tab.is_visible(seen_notice) and tab.is_visible(empty_notice)
}
