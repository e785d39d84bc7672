// Plays cases of every length, and holds what's on the page to what the rules say of them.
import test_tabs { BrowserTab, css, wait }
import ../art/landmarks { everything, expect_drawn }
import ../motion/acting { climax }
import ../motion/frame { outcry }
import ../rules/bill { Bill }
import ../rules/event { Event, Role, all_events }
import ../rules/inquiry { Inquiry }
import ../rules/play { Beat }
import ../rules/stage { Stage }
import ../rules/troupe { Detail }
import ./visits { hear_her_out, start_show }

with test_tabs

const tour = [(Bill.matinee, 18), (Bill.matinee, 29), (Bill.evening, 16), (Bill.gala, 7)]

fn details_of(event: Event, roles: [Role]) -> List<Detail> {
  roles.filter_map(role => event.detail(role))
}

// If this fails, the generator has changed, and the tour needs other cases.
test "the tour has every gag, and has everything both on the stage and in a line-up" {
  inquiries = tour.map(((bill, case_number)) => Inquiry(bill, case_number))
  events = inquiries.flat_map(it => it.play.beats).filter(it => it.is_lit).map(it => it.event)
  staged = events.flat_map(event => details_of(event, Role.all))
  offered = inquiries.flat_map(it => it.questions).flat_map(it => it.choices)
  expect everything.all(detail => staged.has(detail) and offered.has(detail))
  expect all_events().all(gag => events.any(event => outcry(event) == outcry(gag)))
}

fn is_in_view(detail: Detail, stage: Stage) -> Bool {
  match detail {
    :puppet(puppet) => stage.shows(puppet)
    :prop(prop) => stage.place_of(prop) is :hand(holder) and stage.shows(holder)
    :crate(_) => true
    :hat(_) => false
  }
}

// All that should be in sight in the middle of a beat.
fn sights_of(beat: Beat) -> List<Detail> {
  everything.filter(
    it => is_in_view(it, beat.before) or is_in_view(it, beat.after) or beat.event.detail(:hat) == it
  )
}

// Takes a show that has just begun, and calls `look` at the climax of each beat.
fn at_each_climax(bill: Bill, case_number: Int, look: fn(Beat)) {
  wait_beats(bill, 0.5 + climax)  // The curtains take half a beat.
  for beat in Inquiry(bill, case_number).play.beats {
    look(beat)
    wait_beats(bill, 1.0)
  }
}

fn wait_beats(bill: Bill, beats: F64) {
  wait(Duration.from_float_seconds(beats * bill.beat_seconds) else panic("a beat takes seconds"))
}

test "each moment draws the puppets, props, box and hat that the rules name, and no others" {
  set_time_limit(120s)
  (bill, case_number) = each(tour)
  tab = start_show(bill, case_number)
  at_each_climax(bill, case_number, beat => {
    if not beat.is_lit { return expect_drawn(tab, ".show", []) }
    expect_drawn(tab, ".show", sights_of(beat))
    expect_drawn(tab, ".busy", details_of(beat.event, [:actor, :target, :prop]))
    expect_drawn(tab, ".open", details_of(beat.event, [:crate]))
    for detail in sights_of(beat) { expect_drawn(tab, sprite_of(detail), [detail]) }
    expect tab.texts(css(".shout")) == [outcry(beat.event).0]
  })
}

// The group that puts a drawing in its place on the stage.
fn sprite_of(detail: Detail) -> Text {
  match detail {
    :puppet(puppet) => "[data-puppet={puppet.name}]"
    :prop(prop) => "[data-prop={prop.name}]"
    :crate(crate) => "[data-crate={crate.name}]"
    :hat(hat) => "[data-hat={hat.name}]"
  }
}

test "each picture in a line-up is of the thing that's named under it" {
  set_time_limit(120s)
  (bill, case_number) = each(tour)
  tab = start_show(bill, case_number)
  wait(40s)
  hear_her_out(tab)
  tab.click("Face the constable")
  for question in Inquiry(bill, case_number).questions {
    expect tab.texts(css(".lineup label")) == question.choices.map(it => Text(it.title()))
    for i, choice in question.choices {
      expect_drawn(tab, ".lineup label:nth-child({i + 1})", [choice])
    }

    tab.click(question.truth.title())
    tab.click("I saw it")
  }

  expect tab.is_visible("A perfect witness.")
}
