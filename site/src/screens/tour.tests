// Plays cases of every length, and holds what's on the page to what the rules say of them.
import test_tabs { BoundingBox, css, wait }
import ../art/landmarks { everything, expect_drawn, landmark }
import ../motion/acting { climax }
import ../motion/frame { Frame, outcry, with_lights_on }
import ../motion/pose { Placement, crate_x, crate_y, shelf_y }
import ../rules/bill { Bill }
import ../rules/event { Event, Place, Role, Transfer, all_events }
import ../rules/case { Case }
import ../rules/inquiry { Inquiry }
import ../rules/play { Beat, Play }
import ../rules/question { Question, prompt }
import ../rules/retelling { Remark, Twist }
import ../rules/stage { Stage }
import ../rules/troupe { Detail, Prop }
import ../rules/wording { ask, gossip, narrate, whereabouts }
import ../testing/steps { give_answers, hear_her_out, open_case, play_to }

with test_tabs

const tour = [(Bill.matinee, 18), (Bill.matinee, 29), (Bill.evening, 16), (Bill.gala, 7)]

fn details_of(event: Event, roles: [Role]) -> List<Detail> {
  roles.filter_map(role => event.detail(role))
}

// If this fails, the generator has changed, and the tour needs other cases.
test "the tour has every gag, and has everything both on the stage and in a line-up" {
  inquiries = tour.map(((bill, case_number)) => Inquiry(Case(bill, case_number)))
  events = inquiries.flat_map(it => it.play.beats).filter(it => it.is_lit).map(it => it.event)
  staged = events.flat_map(event => details_of(event, Role.all))
  offered = inquiries.flat_map(it => it.questions).flat_map(it => it.choices)
  expect everything.all(detail => staged.has(detail) and offered.has(detail))
  expect all_events().all(gag => events.any(event => outcry(event) == outcry(gag)))
}

fn is_in_view(detail: Detail, stage: Stage) -> Bool {
  match detail {
    :puppet(puppet) => stage.shows(puppet)
    :prop(prop) => stage.place_of(prop) is :hand(holder) and stage.shows(holder)
    :crate(_) => true
    :hat(_) => false
  }
}

// All that should be in sight in the middle of a beat.
fn sights_of(beat: Beat) -> List<Detail> {
  everything.filter(
    it => is_in_view(it, beat.before) or is_in_view(it, beat.after) or beat.event.detail(:hat) == it
  )
}

// Takes a show that has just begun, and calls `look` at the climax of each beat.
fn at_each_climax(bill: Bill, case_number: Int, look: fn(Beat)) {
  wait_beats(bill, 0.5 + climax)  // The curtains take half a beat.
  for beat in Inquiry(Case(bill, case_number)).play.beats {
    look(beat)
    wait_beats(bill, 1.0)
  }
}

fn wait_beats(bill: Bill, beats: F64) {
  wait(Duration.from_float_seconds(beats * bill.beat_seconds) else panic("a beat takes seconds"))
}

test "each moment draws the puppets, props, box and hat that the rules name, and no others" {
  set_time_limit(120s)
  (bill, case_number) = each(tour)
  tab = play_to(open_case(bill, case_number), :show)
  at_each_climax(bill, case_number, beat => {
    if not beat.is_lit { return expect_drawn(tab, ".show", []) }
    expect_drawn(tab, ".show", sights_of(beat))
    expect_drawn(tab, ".busy", details_of(beat.event, [:actor, :target, :prop]))
    expect_drawn(tab, ".open", details_of(beat.event, [:crate]))
    for detail in sights_of(beat) { expect_drawn(tab, sprite_of(detail), [detail]) }
    expect tab.texts(css(".shout")) == [outcry(beat.event).0]
  })
}

// The group that puts a drawing in its place on the stage.
fn sprite_of(detail: Detail) -> Text {
  match detail {
    :puppet(puppet) => "[data-puppet={puppet.name}]"
    :prop(prop) => "[data-prop={prop.name}]"
    :crate(crate) => "[data-crate={crate.name}]"
    :hat(hat) => "[data-hat={hat.name}]"
  }
}

test "each picture in a line-up is of the thing that's named under it" {
  set_time_limit(120s)
  (bill, case_number) = each(tour)
  tab = play_to(open_case(bill, case_number), :interview)
  for question in Inquiry(Case(bill, case_number)).questions {
    expect tab.texts(css(".lineup label")) == question.choices.map(it => Text(it.title()))
    for i, choice in question.choices {
      expect_drawn(tab, ".lineup label:nth-child({i + 1})", [choice])
    }

    give_answers(tab, [question.truth.title()])
  }

  expect tab.is_visible("A perfect witness.")
}

// Goes by the words that were on the screen, and not by the retelling that the verdicts use.
fn label_for(choice: Detail, question: Question, play: Play, heard: Str) -> Text {
  if choice == question.truth { return "Right" }
  version = Remark { beat: question.beat, twist: Twist { role: question.role, detail: choice } }
  if heard.contains(gossip(play, version).text()) { "Planted" } else { "Lapse" }
}

test "any answer is called planted exactly when it's false and she was seen to say it" {
  set_time_limit(120s)
  (bill, case_number) = each(tour)
  place_in_lineup = each(0..4)
  inquiry = Inquiry(Case(bill, case_number))
  tab = hear_her_out(open_case(bill, case_number))
  speeches = tab.texts(css(".speech"))
  heard = speeches[1..speeches.size - 1].join(" ")
  expect heard == inquiry.retelling.map(remark => gossip(inquiry.play, remark).text()).join(" ")

  play_to(tab, :interview)
  var labels = List<Text>()
  for i, question in inquiry.questions {
    expect tab.texts(css("#question")) == [ask(inquiry.play, question)]
    choice = question.choices[place_in_lineup % question.choices.size]
    give_answers(tab, [choice.title()], heard: if i % 2 == 0 { [] } else { [1] })
    labels.push("{i + 1}. {label_for(choice, question, inquiry.play, heard)}")
  }

  expect tab.texts(css("[role=tab]")) == labels
  expect tab.texts(css(".totals dd")) == ["Right", "Lapse", "Planted", "Guess"].map(
    verdict => "{labels.count(it => it.ends_with(verdict))}"
  )
}

fn wrong_answer_to(question: Question) -> Detail {
  question.choices.first_where(it => it != question.truth) else panic("a line-up has several")
}

test "the replay draws the real moment, and beside it the same moment with the witness's answer" {
  set_time_limit(120s)
  (bill, case_number) = each(tour)
  inquiry = Inquiry(Case(bill, case_number))
  tab = give_answers(
    open_case(bill, case_number),
    inquiry.questions.map(question => wrong_answer_to(question).title()),
  )
  for i, question in inquiry.questions {
    tab.click(tab.texts(css("[role=tab]"))[i])
    wait(3s)
    (beat, answer) = (inquiry.play.beats[question.beat], wrong_answer_to(question))
    expect tab.texts(css(".comparison h3")) == [ask(inquiry.play, question)]
    expect tab.texts(css(".real p")) == [narrate(beat.event).text()]
    expect_drawn(tab, ".real", sights_of(beat))
    expect_drawn(tab, ".remembered {sprite_of(answer)}", [answer])
    expect tab.attribute(css(".remembered {sprite_of(answer)}"), "transform")
      == tab.attribute(css(".real {sprite_of(question.truth)}"), "transform")
  }
}

test "the encore lists each prop once, in the place that it has before and after every beat" {
  set_time_limit(120s)
  (bill, case_number) = each(tour)
  inquiry = Inquiry(Case(bill, case_number))
  tab = give_answers(
    open_case(bill, case_number),
    inquiry.questions.map(question => question.truth.title()),
  )
  props = Prop.all.filter(prop => inquiry.play.beats.any(beat => beat.event.prop() == prop))
  for i, prop in props {
    expect_drawn(tab, ".ledger li:nth-child({i + 1})", [:prop(prop)])
  }

  for i, beat in inquiry.play.beats {
    for (tenths, stage) in [(0, beat.before), (9, beat.after)] {
      tab.type("Moment in the show", "{i}.{tenths}")
      expect tab.texts(css(".ledger li"))
        == props.map(prop => "{prop.title} {whereabouts(stage.place_of(prop))}")
    }

    expect_drawn(tab, ".encore .theater", sights_of(beat))
  }
}

// Returns none if the place isn't drawn.
fn distance_to(place: Place, from: Placement, frame: Frame) -> F64? {
  spot = match place {
    :wings => return none
    :hand(holder) => (try frame.puppets.first_where(it => it.puppet == holder)).pose.grip()
    :inside(crate) => Placement { x: crate_x(crate), y: crate_y }
    :crocodile => (try frame.crocodile).pose.grip()
  }

  (spot.x - from.x).abs() + (spot.y - from.y).abs()
}

// Where someone who looks at the picture would say that a moving prop is. Returns none if they
// couldn't tell, because it's about halfway there, or has yet to rise above the shelf.
fn apparent_place(move: Transfer, frame: Frame) -> Place? {
  at = frame.props.first_where(it => it.prop == move.prop)?.at else panic("the prop isn't drawn")
  if move.from == :wings {
    return if at.y < shelf_y { move.to } else { none }
  }

  behind = distance_to(move.from, at, frame) else panic("its old place isn't drawn")
  ahead = distance_to(move.to, at, frame) else panic("its new place isn't drawn")
  if 2.0 * behind < ahead { move.from } else if 2.0 * ahead < behind { move.to } else { none }
}

test "at every stop of the encore's slider, a moving prop is listed where it's drawn" {
  set_time_limit(120s)
  (bill, case_number) = each(tour)
  inquiry = Inquiry(Case(bill, case_number))
  tab = give_answers(
    open_case(bill, case_number),
    inquiry.questions.map(question => question.truth.title()),
  )
  for i, beat in inquiry.play.beats {
    move = beat.event.transfer() else continue
    for tenths in 0..10 {
      frame = with_lights_on(inquiry.play, i, F64(tenths) / 10.0)
      place = apparent_place(move, frame) else continue
      tab.type("Moment in the show", "{i}.{tenths}")
      expect tab.texts(css(".ledger li", showing: move.prop.title))
        == ["{move.prop.title} {whereabouts(place)}"]
    }
  }
}

fn has_middle_in(inner: BoundingBox, outer: BoundingBox) -> Bool {
  outer.x < inner.x + inner.width / 2.0 < outer.x + outer.width
    and outer.y < inner.y + inner.height / 2.0 < outer.y + outer.height
}

// The part of a drawing whose middle has to be in sight. For a puppet that's its head. The sausages
// hang in a curve with nothing in its middle, so for them it's the second link.
fn heart_of(detail: Detail) -> Text {
  match detail {
    :puppet(_) => "{sprite_of(detail)} > g:last-child"
    :prop(:sausages) => "{sprite_of(detail)} > g:nth-child(2)"
    else => sprite_of(detail)
  }
}

test "in a real browser, whatever could be asked about is in the window and isn't covered" {
  set_time_limit(120s)
  stop = each(0..tour.size)
  (bill, case_number) = tour[stop]
  (width, height) = [(1280, 800), (360, 740), (740, 360), (1024, 600)][stop]
  tab = open_case(bill, case_number)
  tab.resize(width, height)
  play_to(tab, :show)
  window = BoundingBox { x: 0.0, y: 0.0, width: F64(width), height: F64(height) }
  at_each_climax(bill, case_number, beat => {
    if not beat.is_lit { return }
    roles = Role.all.filter(role => prompt(beat.event, role) is not none)
    for detail in details_of(beat.event, roles) {
      expect has_middle_in(tab.bounding_box(css(".show {landmark(detail)}")), window)
      tab.hover(css(heart_of(detail)))  // This fails if something else is in front.
    }

    // A prop that has no part in the gag stays in its holder's hand.
    for prop in Prop.all.filter(prop => beat.event.prop() != prop) {
      :hand(holder) = beat.before.place_of(prop) else continue
      if not beat.before.shows(holder) { continue }
      hand = tab.bounding_box(css("{sprite_of(:puppet(holder))} > circle:first-of-type"))
      expect has_middle_in(hand, tab.bounding_box(css(sprite_of(:prop(prop)))))
    }
  })
}
