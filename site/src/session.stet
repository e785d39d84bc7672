// The case in hand, and how far the player has got with it.
import router
import storage
import ./sound
import ./rules/bill { Bill }
import ./rules/casebook { Casebook }
import ./rules/inquiry { Inquiry, last_case_number }
import ./rules/verdict { Answer, examine }

pub type Phase = playbill | show | gossip | interview | report

pub var phase = Phase.playbill
pub var bill = Bill.from_name(router.query("show") else "") else Bill.matinee
pub var case_number = linked_case() else random_case()
pub var answers: List<Answer> = []

pub live inquiry = Inquiry(@bill, @case_number)
pub live findings = examine(@inquiry, @answers)

live saved_casebook = storage.slot("casebook", Casebook())
pub live casebook = @saved_casebook.value

fn linked_case() -> Int? {
  number = try (try router.query("case")).to_int()
  if 1 <= number <= last_case_number { number } else { none }
}

fn random_case() -> Int { 1 + Random.below(last_case_number) }

pub fn choose_bill(chosen: Bill) { @bill = chosen }

pub fn go_to(next: Phase) {
  @phase = next
  sound.hush()
  Window.scroll("html", 0, 0)
}

pub fn raise_curtain() {
  // If a link stayed in the address, a reload would show the same farce again.
  router.replace("?")
  sound.ring_up_curtain()
  go_to(:show)
}

pub fn testify(answer: Answer) {
  @answers.push(answer)
  if @answers.size == @inquiry.questions.size { close_case() }
}

fn close_case() {
  (show, number, results) = (@bill, @case_number, @findings)
  @saved_casebook.change(book => book.add(show, number, results))
  go_to(:report)
}

// Nobody can unsee a show, so leaving a case always leads to a fresh one.
pub fn open_new_case() {
  @case_number = random_case()
  @answers = []
  go_to(:playbill)
}
