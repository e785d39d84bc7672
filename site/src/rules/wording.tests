import ./bill { Bill }
import ./event { all_events }
import ./inquiry { Inquiry }
import ./troupe { Crate, Hat, Prop, Puppet }

expect narrate(:wallop(:clown, :doctor, :fish)).text()
  == "The Clown walloped the Doctor with a fish."

expect narrate(:tug(:judy, :dog, :umbrella)).text()
  == "Judy won an umbrella from Toby the Dog in a tug of war."

test "a twist changes its own detail and no other" {
  var play = Play([:punch, :judy])
  expect play.add(:bow(:punch))
    and play.add(:enter(:judy, :pan))
    and play.add(:wallop(:judy, :punch, :pan))
  twisted = Remark { beat: 2, twist: Twist { role: :prop, detail: :prop(:carrot) } }
  expect gossip(play, Remark { beat: 2 })
    .text()
    .starts_with("And when Judy walloped Mr. Punch with a frying pan,")
  expect gossip(play, twisted).text().starts_with("And when Judy walloped Mr. Punch with a carrot,")
}

test "the bystander really says each detail that she's held to have changed or repeated" (
  bill: Bill,
  case_number: Int,
) {
  inquiry = Inquiry(bill, case_number)
  for asked in inquiry.questions {
    remark = inquiry.remark_on(asked.beat) else continue
    said = gossip(inquiry.play, remark).text()
    expect said.contains(asked.truth.phrase()) == (remark.twist is none)
    if remark.twist is some(twist) { expect said.contains(twist.detail.phrase()) }
  }
}

test "a question fits only one beat of the play, lit or dark" (bill: Bill, case_number: Int) {
  inquiry = Inquiry(bill, case_number)
  for asked in inquiry.questions {
    for beat, other in inquiry.play.beats {
      if beat == asked.beat or prompt(other.event, asked.role) is none { continue }
      expect ask(inquiry.play, Question { ..asked, beat }) != ask(inquiry.play, asked)
    }
  }
}

test "every beat and every remark can be put into words" (bill: Bill, case_number: Int) {
  inquiry = Inquiry(bill, case_number)
  for beat in inquiry.play.beats { expect not narrate(beat.event).text().has('>') }
  for remark in inquiry.retelling { expect not gossip(inquiry.play, remark).text().has('>') }
}

test "whoever does something is named before whoever it's done to" (event: Event) {
  for template in [plain_template(event), gossip_template(event)] {
    if template.find_bytes("<actor>") is some(actor)
        and template.find_bytes("<target>") is some(target) {
      expect actor < target
    }
  }
}

// All that could be said of an event: its caption, the constable's questions, and the bystander's
// sentence, told truly or with any one name changed.
fn all_sentences(event: Event) -> List<Sentence> {
  var sentences: List<Sentence> = [narrate(event), fill(gossip_template(event), event, none)]
  for role in Role.all {
    template = prompt(event, role) else continue
    sentences.push(fill(template, event, none))
    for detail in all_details(role) {
      sentences.push(fill(gossip_template(event), event, Twist { role, detail }))
    }
  }

  sentences
}

fn all_details(role: Role) -> List<Detail> {
  match role {
    :actor | :target => Puppet.all.map(puppet => Detail.puppet(puppet))
    :prop => Prop.all.map(prop => Detail.prop(prop))
    :crate => Crate.all.map(crate => Detail.crate(crate))
    :hat => Hat.all.map(hat => Detail.hat(hat))
  }
}

// A name brings its own article, so it can't follow an adjective, as in "poor the Clown". Add a
// word here only if "the Clown", "Judy" and "a fish" could all come after it.
const lead_ins = [
  "and", "when", "then", "thing,", "from", "in", "into", "of", "off", "on", "over", "to", "with",
  "carrying", "chased", "chasing", "comes", "flings", "frightened", "gave", "goes", "handed",
  "kissed", "pops", "pulled", "saw", "stuff", "stuffed", "threw", "walloped", "was", "waving",
  "wearing", "won",
]

test "every name fits the words before it, and has a capital if it starts a sentence" {
  for sentence in all_events().flat_map(all_sentences) {
    var before = ""
    for words in sentence.parts {
      if words.role is some(role) {
        if before.words().list().last() is some(lead_in) {
          expect lead_ins.has(lead_in.lower_ascii())
          expect all_details(role).any(detail => detail.phrase() == words.text)
        } else {
          expect words.text[0] is 'A'..='Z'
        }
      }

      before.add(words.text)
    }

    expect not before.has('<') and not before.has('>') and not before.contains("  ")
  }
}

fn plain_words(text: Str) -> List<Text> {
  var spaced = text.lower_ascii()
  for mark in [",", ".", "!", "?", "’"] { spaced = spaced.replace(mark, " ") }
  spaced.words().list().map(word => Text(word))
}

fn all_templates(event: Event) -> List<Str> {
  Role.all.filter_map(role => prompt(event, role)) + [plain_template(event), gossip_template(event)]
}

test "no sentence takes a prop to be one thing or several, or a puppet to be a he or a she" {
  gendered = ["he", "him", "his", "himself", "she", "her", "hers", "herself"]
  numbered = ["it", "its", "itself", "is", "was", "they", "them", "their", "are", "were"]
  for event in all_events() {
    for template in all_templates(event) {
      expect plain_words(template).filter(word => gendered.has(word)) == []
      (_, some(after_prop)) = template.cut_text("<prop>") else continue

      // What she felt was the wallop, and not the weapon.
      rest_of_sentence = after_prop.cut('.').0.replace("I felt it", "")
      expect plain_words(rest_of_sentence).filter(word => numbered.has(word)) == []
    }
  }
}

test "the matinée of case 1 reads properly, with the sausages thrown and the Clown frightened" {
  inquiry = Inquiry(:matinee, 1)
  said = inquiry.retelling.map(remark => gossip(inquiry.play, remark).text()).join(" ")
  expect said.contains("flings the sausages through the air, and the Ghost makes the catch.")
  expect said.contains("and the Clown jumps a mile, poor thing.")
}
