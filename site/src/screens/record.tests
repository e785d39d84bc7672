import test_tabs { css }
import ./visits { a_muddle, finish_case, give_answers, meet_constable, the_truth }

with test_tabs

const muddled_record: List<Text> = ["2 planted", "1 right, 1 lapse", "2 lapses"]

test "the record is kept, and a second try at a case doesn't improve it" {
  first = finish_case(a_muddle)
  expect first.texts(css(".legend span")) == muddled_record
  first.close()
  second = finish_case(the_truth)
  expect second.is_visible("Your record, over 1 case")
  expect second.texts(css(".legend span")) == muddled_record
}

test "a case that another tab finishes meanwhile is added in" {
  set_time_limit(120s)
  tab = meet_constable()
  marks =
    `[{"treatment":"changed","verdict":"correct"},{"treatment":"changed","verdict":"planted"}]`
  tab.store(
    :local,
    "casebook",
    `{"entries":[{"bill":"gala","case_number":7,"marks":` + marks + `}]}`,
  )
  give_answers(tab, a_muddle)
  expect tab.is_visible("Your record, over 2 cases")
  expect tab.texts(css(".legend span")) == ["1 right, 3 planted", "1 right, 1 lapse", "2 lapses"]
  expect tab.attribute(css(".bar .planted"), "style") == "flex-grow: 3;"
}

test "the report still comes if the record is damaged, or can't be saved" {
  tab = meet_constable()
  if each(true, false) {
    tab.store(:local, "casebook", "sausages")
  } else {
    tab.set_storage_full(true)
  }

  give_answers(tab, a_muddle)
  expect tab.texts(css(".totals dd")) == ["1", "3", "2"]
  expect tab.texts(css(".legend span")) == muddled_record
}
