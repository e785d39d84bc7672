// The case in hand, and how far the player has got with it.
import router
import ./rules/bill { Bill }
import ./rules/case { Case, last_case_number }
import ./rules/progress { Account, Progress }
import ./rules/question { Question }
import ./rules/verdict { Answer, examine }
import ./saving/history { Filing }
import ./sound/speech
import ./sound/whistles

var progress =
  Progress(Case(linked_bill() else Bill.matinee, linked_number() else history.first_number()))

pub live case = @progress.case
pub live inquiry = @progress.inquiry
pub live phase = @progress.phase
pub live replies = @progress.replies
pub live has_heard_her_out = @progress.has_heard_her_out()
pub live answers = @progress.answers
pub live findings = examine(@inquiry, @answers)

// What became of the statement in the report.
pub var filing = Filing.saved

fn linked_bill() -> Bill? { Bill.from_name(try router.query("show")) }

fn linked_number() -> Int? {
  number = try (try router.query("case")).to_int()
  if 1 <= number <= last_case_number { number } else { none }
}

pub fn choose_bill(chosen: Bill) { @progress = Progress(Case(chosen, @case.number)) }

pub fn raise_curtain() {
  @progress.raise_curtain(history.note_viewing(@case))

  // If a link stayed in the address, a reload would show the same farce again.
  router.replace("?")
  whistles.ring_up_curtain()
  change_scene()
}

pub fn lower_curtain() {
  @progress.lower_curtain()
  change_scene()
}

pub fn reply() {
  @progress.reply()
  if @phase == :interview { change_scene() }
}

pub fn make_excuses() {
  // She doesn't go on talking over the constable.
  claim speech.hush called

  @progress.make_excuses()
  change_scene()
}

pub fn account_of(question: Question) -> Account { @progress.account_of(question) }

pub fn testify(answer: Answer) {
  @progress.testify(answer)
  if @phase == :report { close_case() }
}

fn close_case() {
  viewing = @progress.viewing else panic("the curtain has risen")
  @filing = history.file_statement(viewing, @findings)
  change_scene()
}

// Nobody can unsee a show, so leaving a case always leads to a fresh one.
pub fn open_new_case() {
  @progress = Progress(Case(@case.bill, history.next_number()))
  change_scene()
}

fn change_scene() {
  speech.hush()
  Window.scroll("html", 0, 0)
}
