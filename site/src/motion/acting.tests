import ./pose { home }

fn is_at_home(pose: Pose, at_home: Pose) -> Bool {
  (grip, home_grip) = (pose.grip(), at_home.grip())
  gaps = [
    pose.x - at_home.x,
    pose.y - at_home.y,
    grip.x - home_grip.x,
    grip.y - home_grip.y,
    grip.angle - home_grip.angle,
  ]
  gaps.all(gap => gap.abs() < 0.01)
}

fn shows_face(pose: Pose) -> Bool {
  face = pose.locate(0.0, -165.0)
  80.0 < face.x < stage_width - 80.0 and 100.0 < face.y < shelf_y - 70.0 and pose.facing.abs() > 0.9
}

test "no puppet jumps between one gag and the next" (event: Event) {
  for (actor, target) in [(home(0), home(3)), (home(2), home(3)), (home(2), home(1))] {
    (start, end) = (act(event, actor, target, 0.0), act(event, actor, target, 1.0))
    expect is_at_home(start.target, target) and is_at_home(end.target, target)
    starts_unseen = event is :bow(_) | :deliver(_) | :enter(_, _) | :spring(_, _, _) | :chomp(_, _)
    ends_unseen = event is :hide(_, _) | :chomp(_, _)
    expect if starts_unseen { not shows_face(start.actor) } else { is_at_home(start.actor, actor) }
    expect if ends_unseen { not shows_face(end.actor) } else { is_at_home(end.actor, actor) }
  }
}

test "a prop that changes places gets all the way there, and no other moves" (event: Event) {
  expect act(event, home(0), home(1), 0.0).carried == 0.0
  expect act(event, home(0), home(1), 1.0).carried
    == (if event.transfer() is none { 0.0 } else { 1.0 })
}

test "both faces can be seen at the climax of every gag" (event: Event) {
  for actor in 0..4 {
    for target in 0..4 {
      if actor == target { continue }
      acting = act(event, home(actor), home(target), climax)
      expect shows_face(acting.actor) and shows_face(acting.target)
    }
  }
}
