import ./event { all_events }
import ./case { Case }
import ./inquiry { Inquiry }
import ./troupe { Crate, Hat, Prop, Puppet }

expect narrate(:wallop(:clown, :doctor, :fish)).text()
  == "The Clown walloped the Doctor with a fish."

expect narrate(:tug(:judy, :dog, :umbrella)).text()
  == "Judy won an umbrella from Toby the Dog in a tug of war."

test "a twist changes its own detail and no other" {
  var play = Play([:punch, :judy])
  expect play.add(:bow(:punch))
    and play.add(:enter(:judy, :pan))
    and play.add(:wallop(:judy, :punch, :pan))
  twisted = Remark { beat: 2, twist: Twist { role: :prop, detail: :prop(:carrot) } }
  expect gossip(play, Remark { beat: 2 })
    .text()
    .starts_with("And when Judy walloped Mr. Punch with a frying pan,")
  expect gossip(play, twisted).text().starts_with("And when Judy walloped Mr. Punch with a carrot,")
}

test "the bystander really says each detail that she's held to have changed or repeated" (
  case: Case,
) {
  inquiry = Inquiry(case)
  for asked in inquiry.questions {
    remark = inquiry.remark_on(asked.beat) else continue
    said = gossip(inquiry.play, remark).text()
    expect said.contains(asked.truth.phrase()) == (remark.twist is none)
    if remark.twist is some(twist) { expect said.contains(twist.detail.phrase()) }
  }
}

test "a question fits only one beat of the play, lit or dark" (case: Case) {
  inquiry = Inquiry(case)
  for asked in inquiry.questions {
    for beat, other in inquiry.play.beats {
      if beat == asked.beat or prompt(other.event, asked.role) is none { continue }
      expect ask(inquiry.play, Question { ..asked, beat }) != ask(inquiry.play, asked)
    }
  }
}

test "every beat and every remark can be put into words" (case: Case) {
  inquiry = Inquiry(case)
  for beat in inquiry.play.beats { expect not narrate(beat.event).text().has('>') }
  for remark in inquiry.retelling { expect not gossip(inquiry.play, remark).text().has('>') }
}

test "whoever does something is named before whoever it's done to" (event: Event) {
  for template in [plain_template(event), gossip_template(event)] {
    if template.find_bytes("<actor>") is some(actor)
        and template.find_bytes("<target>") is some(target) {
      expect actor < target
    }
  }
}

// All that could be said of an event: its caption, the constable's questions, and the bystander's
// sentence, told truly or with any one name changed.
fn all_sentences(event: Event) -> List<Sentence> {
  var sentences: List<Sentence> = [narrate(event), fill(gossip_template(event), event, none)]
  for role in Role.all {
    template = prompt(event, role) else continue
    sentences.push(fill(template, event, none))
    for detail in all_details(role) {
      sentences.push(fill(gossip_template(event), event, Twist { role, detail }))
    }
  }

  sentences
}

fn all_details(role: Role) -> List<Detail> {
  match role {
    :actor | :target => Puppet.all.map(puppet => Detail.puppet(puppet))
    :prop => Prop.all.map(prop => Detail.prop(prop))
    :crate => Crate.all.map(crate => Detail.crate(crate))
    :hat => Hat.all.map(hat => Detail.hat(hat))
  }
}

// A name brings its own article, so it can't follow an adjective, as in "poor the Clown". Add a
// word here only if "the Clown", "Judy" and "a fish" could all come after it.
const lead_ins = [
  "and", "when", "then", "thing,", "from", "in", "into", "of", "off", "on", "over", "to", "with",
  "carrying", "chased", "chasing", "comes", "flings", "frightened", "gave", "goes", "handed",
  "kissed", "pops", "pulled", "saw", "stuff", "stuffed", "threw", "walloped", "was", "waving",
  "wearing", "won",
]

test "every name fits the words before it, and has a capital if it starts a sentence" {
  for sentence in all_events().flat_map(all_sentences) {
    var before = ""
    for words in sentence.parts {
      if words.role is some(role) {
        if before.words().list().last() is some(lead_in) {
          expect lead_ins.has(lead_in.lower_ascii())
          expect all_details(role).any(detail => detail.phrase() == words.text)
        } else {
          expect words.text[0] is 'A'..='Z'
        }
      }

      before.add(words.text)
    }

    expect not before.has('<') and not before.has('>') and not before.contains("  ")
  }
}

fn plain_words(text: Str) -> List<Text> {
  var spaced = text.lower_ascii()
  for mark in [",", ".", "!", "?", "’"] { spaced = spaced.replace(mark, " ") }
  spaced.words().list().map(word => Text(word))
}

fn all_templates(event: Event) -> List<Str> {
  Role.all.filter_map(role => prompt(event, role)) + [plain_template(event), gossip_template(event)]
}

test "no sentence takes a prop to be one thing or several, or a puppet to be a he or a she" {
  gendered = ["he", "him", "his", "himself", "she", "her", "hers", "herself"]
  numbered = ["it", "its", "itself", "is", "was", "they", "them", "their", "are", "were"]
  for event in all_events() {
    for template in all_templates(event) {
      expect plain_words(template).filter(word => gendered.has(word)) == []
      (_, some(after_prop)) = template.cut_text("<prop>") else continue

      // What she felt was the wallop, and not the weapon.
      rest_of_sentence = after_prop.cut('.').0.replace("I felt it", "")
      expect plain_words(rest_of_sentence).filter(word => numbered.has(word)) == []
    }
  }
}

test "the matinée of case 1 reads properly, with the sausages thrown and the Clown frightened" {
  inquiry = Inquiry(Case(:matinee, 1))
  said = inquiry.retelling.map(remark => gossip(inquiry.play, remark).text()).join(" ")
  expect said.contains("flings the sausages through the air, and the Ghost makes the catch.")
  expect said.contains("and the Clown jumps a mile, poor thing.")
}

// One event of each kind, with all that's said of it. These were written by hand, with the names
// that are hardest to fit. If you change one, read it through: the gossip has to tell the caption's
// story, and each answer has to be what a reader of the caption would say.
data Example { event: Event, caption: Text, gossip: Text, interview: List<Text> = [] }

const examples: List<Example> = [
  Example {
    event: :bow(:clown),
    caption: "The Clown popped up and took a bow.",
    gossip: "First up pops the Clown, bowing like royalty.",
  },
  Example {
    event: :deliver(:clown),
    caption: "The Clown arrived with the sausages.",
    gossip: "Then along comes the Clown with the sausages. Best pork, by the look of them.",
  },
  Example {
    event: :enter(:clown, :umbrella),
    caption: "The Clown arrived carrying an umbrella.",
    gossip: "In comes the Clown, waving an umbrella about.",
    interview: ["What was the Clown carrying, upon arrival? Umbrella"],
  },
  Example {
    event: :steal(:clown, :ghost),
    caption: "The Clown crept up and stole the sausages from the Ghost.",
    gossip: "Next thing, the Clown creeps up on tiptoe and pinches the sausages, bold as brass!",
    interview: ["Who crept up on tiptoe and stole the sausages? The Clown"],
  },
  Example {
    event: :give(:clown, :ghost, :sausages),
    caption: "The Clown bowed and handed the sausages to the Ghost.",
    gossip: "I did like it when the Clown bowed and gave the sausages to the Ghost. Manners cost nothing.",
    interview: [
      "Who handed something over, with a polite bow? The Clown",
      "A present was handed over, with a polite bow. Who got it? The Ghost",
    ],
  },
  Example {
    event: :toss(:clown, :ghost, :sausages),
    caption: "The Clown threw the sausages to the Ghost.",
    gossip: "Then the Clown flings the sausages through the air, and the Ghost makes the catch. Could have had an eye out.",
    interview: [
      "Who threw an object clean across the stage? The Clown",
      "An object was thrown across the stage. Who caught it? The Ghost",
      "An object was thrown across the stage. What was it? Sausages",
    ],
  },
  Example {
    event: :tug(:clown, :ghost, :sausages),
    caption: "The Clown won the sausages from the Ghost in a tug of war.",
    gossip: "There was that tug of war over the sausages, and the Clown won. I thought something would rip.",
    interview: [
      "There was a tug of war. Who won it? The Clown",
      "There was a tug of war. What was it over? Sausages",
    ],
  },
  Example {
    event: :wallop(:clown, :ghost, :sausages),
    caption: "The Clown walloped the Ghost with the sausages.",
    gossip: "And when the Clown walloped the Ghost with the sausages, I felt it in my own teeth.",
    interview: [
      "Somebody was walloped on the head. Who did it? The Clown",
      "Somebody was walloped on the head. Who was the victim? The Ghost",
      "Somebody was walloped on the head. What was the weapon? Sausages",
    ],
  },
  Example {
    event: :kiss(:clown, :ghost),
    caption: "The Clown kissed the Ghost.",
    gossip: "Then the Clown plants a great big kiss on the Ghost. In front of children!",
    interview: [
      "I have reports of a kiss. Who gave it? The Clown",
      "I have reports of a kiss. Who was on the receiving end? The Ghost",
    ],
  },
  Example {
    event: :chase(:clown, :ghost),
    caption: "The Clown chased the Ghost.",
    gossip: "Off goes the Clown chasing the Ghost, up and down. I was worn out just watching.",
    interview: [
      "There was a pursuit. Who did the chasing? The Clown",
      "There was a pursuit. Who was running away? The Ghost",
    ],
  },
  Example {
    event: :balance(:clown, :sausages),
    caption: "The Clown did a balancing act with the sausages.",
    gossip: "Then the Clown does that balancing act with the sausages. My Harold tried that once. We don’t speak of it.",
    interview: [
      "Who balanced something on their head? The Clown",
      "Something was balanced on somebody’s head. What was it? Sausages",
    ],
  },
  Example {
    event: :stash(:clown, :sausages, :starry),
    caption: "The Clown stuffed the sausages into the blue starry box.",
    gossip: "I saw the Clown stuff the sausages into the blue starry box. You can’t get much past me.",
    interview: [
      "Who stuffed some goods into a box? The Clown",
      "Some goods were stuffed into a box. Which box? Blue starry box",
    ],
  },
  Example {
    event: :fetch(:clown, :sausages, :striped),
    caption: "The Clown pulled the sausages out of the red striped box.",
    gossip: "Then the Clown has a rummage and comes up with the sausages. Finders keepers, I suppose.",
    interview: ["Who rummaged in a box and pulled something out? The Clown"],
  },
  Example {
    event: :hide(:clown, :spotted),
    caption: "The Clown hid in the yellow spotted box.",
    gossip: "And the Clown dives head first into the yellow spotted box. I couldn’t, not with my knees.",
    interview: [
      "Who dived into a box to hide? The Clown",
      "A suspect dived into a box to hide. Which box? Yellow spotted box",
    ],
  },
  Example {
    event: :spring(:clown, :ghost, :spotted),
    caption: "The Clown burst out of the yellow spotted box and frightened the Ghost.",
    gossip: "Up flies a lid, “Boo!”, and the Ghost jumps a mile, poor thing. So did my ice cream.",
    interview: ["A suspect burst out of a box, shouting “Boo!” Who got the fright? The Ghost"],
  },
  Example {
    event: :chomp(:ghost, :chef),
    caption: "The crocodile, wearing a chef’s hat, took the sausages from the Ghost.",
    gossip: "And to top it all, up comes that crocodile in a chef’s hat and snaps the sausages off the Ghost. The teeth on it!",
    interview: [
      "Who had the sausages when the crocodile struck? The Ghost",
      "The crocodile was in disguise. What was on its head? Chef’s hat",
    ],
  },
]

// Each question that could be asked about an event, followed by the answer that's judged right.
fn interview_about(event: Event) -> List<Text> {
  Role.all.filter_map(role => {
    words = fill(try prompt(event, role), event, none).text()
    "{words} {event.detail(role)?.title() else "There's no answer."}"
  })
}

test "the caption, the gossip and the right answers agree on who did what" {
  for example in examples {
    event = example.event
    expect narrate(event).text() == example.caption
    expect fill(gossip_template(event), event, none).text() == example.gossip
    expect interview_about(event) == example.interview
  }
}

test "every event is worded as one of the examples is" {
  for event in all_events() {
    expect examples.count(example => {
      all_templates(example.event) == all_templates(event)
        and Role.all.all(role => prompt(example.event, role) == prompt(event, role))
    }) == 1
  }
}

test "she names whatever can be asked about, and a twist changes that name and nothing else" {
  for event in all_events() {
    truly = fill(gossip_template(event), event, none).parts
    for role in Role.all.filter(role => prompt(event, role) is not none) {
      expect truly.count(words => words.role == role) == 1
      for detail in all_details(role) {
        twisted = fill(gossip_template(event), event, Twist { role, detail }).parts
        name = Words { text: detail.phrase(), role }
        expect twisted == truly.map(words => if words.role == role { name } else { words })
        expect (twisted == truly) == (event.detail(role) == detail)
      }
    }
  }
}

test "a name in a sentence fits its own label in a line-up, and no other" {
  details = [Role.actor, :prop, :crate, :hat].flat_map(all_details)
  for named in details {
    phrase = named.phrase().lower_ascii()
    expect details.filter(choice => phrase.ends_with(choice.title().lower_ascii())) == [named]
  }
}

test whereabouts {
  :wings           => "in the wings"
  :hand(:clown)    => "held by the Clown"
  :inside(:starry) => "in the blue starry box"
  :crocodile       => "in the crocodile"
}
