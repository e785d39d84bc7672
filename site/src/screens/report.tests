import test_tabs { css, wait }
import ./visits { a_muddle, finish_case, the_truth }

with test_tabs

test "lapses and planted memories are counted apart" {
  tab = finish_case(a_muddle, heard: [6])
  expect tab.texts(css(".totals div")) == ["Right 1", "Ordinary lapses 3", "Planted memories 2"]
  expect tab.texts(css("[role=tab]"))
    == ["1. Lapse", "2. Lapse", "3. Right", "4. Planted", "5. Lapse", "6. Planted"]
  expect tab.is_visible("You remember seeing 1 invented detail.")
  expect tab.is_visible("Mrs. Prattle changed 2 details, and 2 of them got into your statement.")
}

test "a witness who tells the truth is perfect" {
  tab = finish_case(the_truth)
  expect tab.texts(css(".totals dd")) == ["6", "0", "0"] and tab.is_visible("A perfect witness.")
  expect tab.is_visible("Mrs. Prattle changed 2 details, and none of them got into your statement.")
}

test "her false details aren't planted when they're given for other moments" {
  tab = finish_case(["Fish", "Broom", "The Ghost", "The Ghost", "Blue starry box", "The Doctor"])
  expect tab.texts(css(".totals dd")) == ["3", "3", "0"]
  expect tab.is_visible("Your mistakes were all your own.")
}

test "a false detail that's known to be hearsay is planted, but isn't called seen" {
  tab = finish_case(
    ["Fish", "Broom", "The Doctor", "Judy", "Blue starry box", "The Ghost"],
    heard: [6],
  )
  expect tab.is_visible("You passed on 1 piece of false gossip.")
  expect tab.is_visible("Mrs. Prattle changed 2 details, and 1 of them got into your statement.")
  expect tab.texts(css(".remembered p")) == ["“It was the Ghost. I only heard it.”"]
  expect tab.has_text(css(".ruling"), "you knew it was hearsay")
}

test "every answer is set beside the truth and the gossip" {
  tab = finish_case(a_muddle)
  expected = [
    ("1. Lapse", "a fish / a boot"),
    ("2. Lapse", "a broom / a carrot / a broom"),
    ("3. Right", "The Doctor / the Doctor / the Doctor"),
    ("4. Planted", "Judy / the Doctor / the Doctor"),
    ("5. Lapse", "the blue starry box / the red striped box"),
    ("6. Planted", "Judy / the Ghost / the Ghost"),
  ]
  for (answer, marks) in expected {
    tab.click(answer)
    expect tab.texts(css(".comparison mark")).join(" / ") == marks
    expect tab.count(css(".invented")) == (if answer.ends_with("Planted") { 1 } else { 0 })
  }
}

test "the replay opens on a planted memory, and acts out both versions" {
  tab = finish_case(a_muddle)
  wait(3s)
  expect tab.texts(css(".real p")) == ["Judy crept up and stole the sausages from the Ghost."]
  expect tab.texts(css(".comparison .shout")) == ["YOINK!", "YOINK!"]
    and tab.count(css(".ring")) == 2
  thief = tab.attribute(css(".real .busy [data-puppet=judy]"), "transform")
  expect tab.attribute(css(".remembered .busy [data-puppet=doctor]"), "transform") == thief

  tab.click("5. Lapse")
  wait(1s)
  tab.click("Play it again")
  expect tab.count(css(".ring")) == 0
  wait(3s)
  expect tab.attribute(css(".real .open"), "data-crate") == "starry"
  expect tab.attribute(css(".remembered .open"), "data-crate") == "striped"
}

test "a right answer is explained by its source, and by what the bystander did" {
  tab = finish_case(the_truth, heard: [3, 5, 6])
  rulings = [
    "Right, and all your own work.",
    "Right, and this time so was she.",
    "Right. You did hear it, and it was there on the stage as well.",
    "Right. She told you otherwise, and you trusted your own eyes.",
    "Right, though you put it down to hearsay. She skipped this moment.",
    "Right, though you put it down to hearsay. She told it differently.",
  ]
  for i, ruling in rulings {
    tab.click("{i + 1}. Right")
    expect tab.texts(css(".ruling")) == [ruling]
  }
}

test "a lapse about a moment that she left out isn't compared with her version of it" {
  tab = finish_case(a_muddle)
  tab.click("1. Lapse")
  expect tab.texts(css(".hearsay p")) == ["Nothing. She left this moment out."]
  expect not tab.has_text(css(".ruling"), "her version")
  tab.click("2. Lapse")
  expect tab.has_text(css(".ruling"), "her version")
}
