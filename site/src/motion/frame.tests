import ../rules/case { Case }
import ../rules/inquiry { Inquiry }
import ./acting { climax }
import ./pose { shelf_y }

// Whether a point is below the pelmet, between the curtains, and above the shelf and the boxes.
pub fn is_in_view(at: Placement) -> Bool { 60.0 < at.x < 940.0 and 80.0 < at.y < shelf_y - 55.0 }

test "whatever the constable asks about is drawn in plain view" (case: Case) {
  inquiry = Inquiry(case)
  for question in inquiry.questions {
    frame = as_seen(inquiry.play, question.beat, climax)
    expect frame.darkness == 0.0
    expect match question.truth {
      :puppet(puppet) => frame.puppets.any(
        it => it.puppet == puppet and it.is_busy and is_in_view(it.pose.locate(0.0, -165.0))
      )
      :prop(prop) => frame.props.any(it => it.prop == prop and it.is_busy and is_in_view(it.at))
      :crate(crate) => frame.crates.all(it => (it.lid == 1.0) == (it.crate == crate))
      :hat(hat) => frame.crocodile?.hat == hat
    }
  }
}

test "no prop is drawn twice, and one that's in a visible hand is always drawn" (case: Case) {
  play = Inquiry(case).play
  for index, beat in play.beats {
    frame = with_lights_on(play, index, 0.5)
    for prop in Prop.all {
      is_held = beat.before.place_of(prop) is :hand(holder)
        and (beat.before.shows(holder) or beat.after.shows(holder))
      expect frame.props.count(it => it.prop == prop)
        == (if is_held or beat.event.prop() == prop { 1 } else { 0 })
    }
  }
}

test "a blackout shows nothing of what happens in it" {
  play = Inquiry(Case(:matinee, 1)).play
  dark = play.beats.find_where(beat => not beat.is_lit) else panic("every play has a blackout")
  for t in [0.1, 0.3, climax, 0.9] { expect as_seen(play, dark, t) == Frame { darkness: 1.0 } }
  expect as_seen(play, dark, 0.09).puppets.map(it => (it.puppet, it.pose.grip()))
    == with_lights_on(play, dark, 0.0).puppets.map(it => (it.puppet, it.pose.grip()))
}

test "each beat starts and ends with every prop drawn in its holder's hand" (case: Case) {
  play = Inquiry(case).play
  for index, beat in play.beats {
    for (t, stage) in [(0.0, beat.before), (1.0, beat.after)] {
      frame = with_lights_on(play, index, t)
      for sprite in frame.props {
        :hand(holder) = stage.place_of(sprite.prop) else continue
        grip = frame.puppets.first_where(it => it.puppet == holder)?.pose.grip()
          else panic("its holder isn't drawn")
        expect (sprite.at.x - grip.x).abs() + (sprite.at.y - grip.y).abs() < 0.01
      }
    }
  }
}

test "nobody's face gives away the chase that's run in the dark at the gala of case 12" {
  play = Inquiry(Case(:gala, 12)).play
  expect play.beats[8].event == :chase(:ghost, :judy) and not play.beats[8].is_lit
  expect as_seen(play, 8, 0.02).puppets.map(it => it.pose.mood)
    == [:cheery, :cheery, :cheery, :cheery]
}
