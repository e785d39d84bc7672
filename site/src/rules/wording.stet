// Puts events into words. In a template, a role such as <actor> stands for whatever plays it.
import ./event { Event, Place, Role }
import ./play { Play }
import ./question { Question, prompt }
import ./retelling { Remark, Twist }
import ./troupe { Detail }

// A stretch of a sentence. It has a role if it names a detail, so that the replay can mark it.
pub data Words { text: Text, role: Role? = none }

pub data Sentence { parts: List<Words> }

pub fn Sentence.text(self) -> Text { @parts.map(words => words.text).join("") }

// What really happened.
pub fn narrate(event: Event) -> Sentence { fill(plain_template(event), event, none) }

// What the bystander says.
pub fn gossip(play: Play, remark: Remark) -> Sentence {
  event = play.beats[remark.beat].event
  fill(gossip_template(event), event, remark.twist)
}

// What the constable asks.
pub fn ask(play: Play, question: Question) -> Text {
  event = play.beats[question.beat].event
  template = prompt(event, question.role) else panic("only a role that has a prompt is asked about")
  fill(template, event, none).text()
}

pub fn whereabouts(place: Place) -> Text {
  match place {
    :wings => "in the wings"
    :hand(holder) => "held by {holder.phrase}"
    :inside(crate) => "in {crate.phrase}"
    :crocodile => "in the crocodile"
  }
}

table plain_template(event: Event) -> Str {
  :bow(_)          => "<actor> popped up and took a bow."
  :deliver(_)      => "<actor> arrived with the sausages."
  :enter(_, _)     => "<actor> arrived carrying <prop>."
  :steal(_, _)     => "<actor> crept up and stole the sausages from <target>."
  :give(_, _, _)   => "<actor> bowed and handed <prop> to <target>."
  :toss(_, _, _)   => "<actor> threw <prop> to <target>."
  :tug(_, _, _)    => "<actor> won <prop> from <target> in a tug of war."
  :wallop(_, _, _) => "<actor> walloped <target> with <prop>."
  :kiss(_, _)      => "<actor> kissed <target>."
  :chase(_, _)     => "<actor> chased <target>."
  :balance(_, _)   => "<actor> did a balancing act with <prop>."
  :stash(_, _, _)  => "<actor> stuffed <prop> into <crate>."
  :fetch(_, _, _)  => "<actor> pulled <prop> out of <crate>."
  :hide(_, _)      => "<actor> hid in <crate>."
  :spring(_, _, _) => "<actor> burst out of <crate> and frightened <target>."
  :chomp(_, _)     => "The crocodile, wearing <hat>, took the sausages from <target>."
}

// These leave out whatever would contradict an earlier twist. For example, she doesn't say who
// sprang out of which box, in case she has lied about who hid in it.
table gossip_template(event: Event) -> Str {
  :bow(_)          => "First up pops <actor>, bowing like royalty."
  :deliver(_)      => "Then along comes <actor> with the sausages. Best pork, by the look of them."
  :enter(_, _)     => "In comes <actor>, waving <prop> about."
  :steal(_, _)     => "Next thing, <actor> creeps up on tiptoe and pinches the sausages, bold as brass!"
  :give(_, _, _)   => "I did like it when <actor> bowed and gave <prop> to <target>. Manners cost nothing."
  :toss(_, _, _)   => "Then <actor> flings <prop> through the air, and <target> makes the catch. Could have had an eye out."
  :tug(_, _, _)    => "There was that tug of war over <prop>, and <actor> won. I thought something would rip."
  :wallop(_, _, _) => "And when <actor> walloped <target> with <prop>, I felt it in my own teeth."
  :kiss(_, _)      => "Then <actor> plants a great big kiss on <target>. In front of children!"
  :chase(_, _)     => "Off goes <actor> chasing <target>, up and down. I was worn out just watching."
  :balance(_, _)   => "Then <actor> does that balancing act with <prop>. My Harold tried that once. We don’t speak of it."
  :stash(_, _, _)  => "I saw <actor> stuff <prop> into <crate>. You can’t get much past me."
  :fetch(_, _, _)  => "Then <actor> has a rummage and comes up with <prop>. Finders keepers, I suppose."
  :hide(_, _)      => "And <actor> dives head first into <crate>. I couldn’t, not with my knees."
  :spring(_, _, _) => "Up flies a lid, “Boo!”, and <target> jumps a mile, poor thing. So did my ice cream."
  :chomp(_, _)     => "And to top it all, up comes that crocodile in <hat> and snaps the sausages off <target>. The teeth on it!"
}

fn fill(template: Str, event: Event, twist: Twist?) -> Sentence {
  var parts = List<Words>()
  for stretch in template.split('<') {
    (name, some(rest)) = stretch.cut('>') else {
      if not stretch.is_empty() { parts.push(Words { text: stretch }) }
      continue
    }

    role = Role.from_name(name) else panic("a template names an unknown role")
    phrase = detail_to_tell(event, role, twist).phrase()
    parts.push(Words { text: if parts.is_empty() { capitalized(phrase) } else { phrase }, role })
    parts.push(Words { text: rest })
  }

  Sentence { parts }
}

fn detail_to_tell(event: Event, role: Role, twist: Twist?) -> Detail {
  if twist is some(lie) and lie.role == role { return lie.detail }
  event.detail(role) else panic("a template names a role that its event lacks")
}

fn capitalized(phrase: Str) -> Text { phrase[..1].upper_ascii() + phrase[1..] }
