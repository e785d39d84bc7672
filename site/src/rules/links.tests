// People have sent each other links, so a case has to go on playing as it did. These are checksums
// of what the page has given. If one fails, mend the generator and leave the checksum.
import crc { crc32 }
import ./bill { Bill }
import ./case { Case }
import ./inquiry { Inquiry }
import ./play { Play }
import ./wording { narrate }

const last_sample = 50

fn script_of(play: Play) -> Text {
  play.cast.map(puppet => "{puppet.name} ").join("")
    + play.beats.map(beat => "{beat.is_lit} {narrate(beat.event).text()} ").join("")
}

test "an old link plays the same show" {
  (bill, checksum) =
    each((Bill.matinee, 1913603782), (Bill.evening, 2066002739), (Bill.gala, 3325736434))
  var scripts = ""
  for case_number in 1..=last_sample {
    scripts.add(script_of(Inquiry(Case(bill, case_number)).play))
  }

  expect Int(crc32(0, scripts)) == checksum
}

// The questions and her story. The wrong answers in a line-up of props are left out, since her
// inventions may be taken out of those.
fn testimony_of(inquiry: Inquiry) -> Text {
  var text = ""
  for asked in inquiry.questions {
    text.add("{asked.beat} {asked.role.name} ")
    for choice in asked.choices {
      text.add(if asked.role == :prop and choice != asked.truth { "?" } else { choice.title() })
    }
  }

  for remark in inquiry.retelling {
    text.add("{remark.beat} ")
    if remark.twist is some(twist) { text.add(twist.detail.title()) }
  }

  text
}

// These didn't ask about the theft at first, so nothing is promised of their questions or story.
table once_without_theft(bill: Bill) -> List<Int> {
  :matinee => [3, 5, 10, 12, 14, 17, 20, 22, 24, 25, 27, 30, 32, 33, 35, 36, 42, 48, 50]
  :evening => [2, 6, 9, 12, 16, 20, 24, 29, 38, 39, 45, 46, 47]
  :gala    => [9]
}

test "an old link that asked about the theft keeps its questions and her story" {
  (bill, checksum) =
    each((Bill.matinee, 1109741081), (Bill.evening, 2723894598), (Bill.gala, 982539472))
  var testimony = ""
  for case_number in 1..=last_sample {
    if once_without_theft(bill).has(case_number) { continue }
    testimony.add(testimony_of(Inquiry(Case(bill, case_number))))
  }

  expect Int(crc32(0, testimony)) == checksum
}

// These are what the page gave when it was tidied, wrong props and all. In each show, cases 1 to
// 200 have a few where excuses change a line-up.
test "a link keeps its line-ups, wherever her story is cut short" {
  (bill, checksum) =
    each((Bill.matinee, 8439916), (Bill.evening, 3318285431), (Bill.gala, 2894208794))
  var lineups = ""
  for case_number in 1..=200 {
    whole = Inquiry(Case(bill, case_number))
    for remark_count in 0..=whole.retelling.size {
      for asked in whole.cut_short(remark_count).questions {
        lineups.add(asked.choices.map(choice => choice.title()).join(" "))
      }
    }
  }

  expect Int(crc32(0, lineups)) == checksum
}
