// The case in hand, and how far the player has got with it.
import router
import storage
import ./sound
import ./rules/bill { Bill }
import ./rules/casebook { Casebook }
import ./rules/inquiry { last_case_number }
import ./rules/progress { Progress }
import ./rules/verdict { Answer, examine }

var progress = Progress(linked_bill() else Bill.matinee, linked_case() else random_case())

pub live bill = @progress.bill
pub live case_number = @progress.case_number
pub live inquiry = @progress.inquiry
pub live phase = @progress.phase
pub live replies = @progress.replies
pub live has_heard_her_out = @progress.has_heard_her_out()
pub live answers = @progress.answers
pub live findings = examine(@inquiry, @answers)

live saved_casebook = storage.slot("casebook", Casebook())
pub live casebook = @saved_casebook.value

fn linked_bill() -> Bill? { Bill.from_name(try router.query("show")) }

fn linked_case() -> Int? {
  number = try (try router.query("case")).to_int()
  if 1 <= number <= last_case_number { number } else { none }
}

fn random_case() -> Int { 1 + Random.below(last_case_number) }

pub fn choose_bill(chosen: Bill) { @progress = Progress(chosen, @case_number) }

pub fn raise_curtain() {
  @progress.raise_curtain()

  // If a link stayed in the address, a reload would show the same farce again.
  router.replace("?")
  sound.ring_up_curtain()
  change_scene()
}

pub fn lower_curtain() {
  @progress.lower_curtain()
  change_scene()
}

pub fn reply() {
  @progress.reply()
  if @phase == :interview { change_scene() }
}

pub fn testify(answer: Answer) {
  @progress.testify(answer)
  if @phase == :report { close_case() }
}

fn close_case() {
  (show, number, results) = (@bill, @case_number, @findings)
  @saved_casebook.change(book => book.add(show, number, results))
  change_scene()
}

// Nobody can unsee a show, so leaving a case always leads to a fresh one.
pub fn open_new_case() {
  @progress = Progress(@bill, random_case())
  change_scene()
}

fn change_scene() {
  sound.hush()
  Window.scroll("html", 0, 0)
}
