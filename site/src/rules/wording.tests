import ./bill { Bill }
import ./inquiry { Inquiry }

expect narrate(:wallop(:clown, :doctor, :fish)).text()
  == "The Clown walloped the Doctor with a fish."

expect narrate(:tug(:judy, :dog, :umbrella)).text()
  == "Judy won an umbrella from Toby the Dog in a tug of war."

test "a twist changes its own detail and no other" {
  var play = Play([:punch, :judy])
  expect play.add(:bow(:punch))
    and play.add(:enter(:judy, :pan))
    and play.add(:wallop(:judy, :punch, :pan))
  twisted = Remark { beat: 2, twist: Twist { role: :prop, detail: :prop(:carrot) } }
  expect gossip(play, Remark { beat: 2 })
    .text()
    .starts_with("And when Judy walloped Mr. Punch with a frying pan,")
  expect gossip(play, twisted).text().starts_with("And when Judy walloped Mr. Punch with a carrot,")
}

test "the bystander really says each detail that she's held to have changed or repeated" (
  bill: Bill,
  case_number: Int,
) {
  inquiry = Inquiry(bill, case_number)
  for asked in inquiry.questions {
    remark = inquiry.remark_on(asked.beat) else continue
    said = gossip(inquiry.play, remark).text()
    expect said.contains(asked.truth.phrase()) == (remark.twist is none)
    if remark.twist is some(twist) { expect said.contains(twist.detail.phrase()) }
  }
}

test "a question fits only one beat of the play, lit or dark" (bill: Bill, case_number: Int) {
  inquiry = Inquiry(bill, case_number)
  for asked in inquiry.questions {
    for beat, other in inquiry.play.beats {
      if beat == asked.beat or prompt(other.event, asked.role) is none { continue }
      expect ask(inquiry.play, Question { ..asked, beat }) != ask(inquiry.play, asked)
    }
  }
}

test "every beat and every remark can be put into words" (bill: Bill, case_number: Int) {
  inquiry = Inquiry(bill, case_number)
  for beat in inquiry.play.beats { expect not narrate(beat.event).text().has('>') }
  for remark in inquiry.retelling { expect not gossip(inquiry.play, remark).text().has('>') }
}

test "whoever does something is named before whoever it's done to" (event: Event) {
  for template in [plain_template(event), gossip_template(event)] {
    if template.find_bytes("<actor>") is some(actor)
        and template.find_bytes("<target>") is some(target) {
      expect actor < target
    }
  }
}
