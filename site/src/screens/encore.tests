import test_tabs { css, wait }
import ../testing/matinee_7 { the_truth }
import ../testing/steps { give_answers, open_case }

with test_tabs

test "the encore opens on what happened in the dark" {
  tab = give_answers(open_case(), the_truth)
  expect tab.texts(css(".caption")) == ["The Ghost won a fish from the Doctor in a tug of war."]
  expect tab.count(css(".unseen")) == 1 and tab.count(css(".encore [data-puppet]")) == 4
  tab.click("Play")
  wait(3s)
  expect tab.texts(css(".caption")) == ["The Ghost did a balancing act with a fish."]
  expect tab.count(css(".unseen")) == 0
}

test "each prop has one place, wherever the slider is put" {
  tab = give_answers(open_case(), the_truth)
  expected = [
    ("0", "in the wings", "in the wings", "in the wings"),
    ("5.2", "held by the Ghost", "held by the Doctor", "held by Mr. Punch"),
    ("5.8", "held by Judy", "held by the Doctor", "held by Mr. Punch"),
    ("12", "in the crocodile", "held by the Ghost", "held by the Doctor"),
  ]
  for (clock, sausages, fish, broom) in expected {
    tab.type("Moment in the show", clock)
    expect tab.texts(css(".ledger li")) == ["Sausages {sausages}", "Fish {fish}", "Broom {broom}"]
  }
}

test "the encore stops at the end, and Play then starts it from the top" {
  tab = give_answers(open_case(), the_truth)
  tab.click("Play")
  wait(20s)
  expect tab.has_text(css(".caption"), "The crocodile")
  tab.click("Play")
  wait(1s)
  expect tab.texts(css(".caption")) == ["Judy popped up and took a bow."]
}

test "a fish that the Doctor is waving isn't listed as in the wings" {
  tab = give_answers(open_case(), the_truth)
  tab.type("Moment in the show", "1.4")
  expect tab.count(css(".encore .busy [data-prop=fish]")) == 1
  expect tab.texts(css(".ledger li"))[1] == "Fish held by the Doctor"
}
