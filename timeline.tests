fn tags(timeline: Timeline) -> List<Size> {
  List.filled_by(256, age => u8(age)).filter_map(age => timeline.get(age)?.tag)
}

test "a result joins the front, and the seventeenth pushes the oldest off" {
  var timeline = Timeline {}
  for tag in 1..=17 {
    _ = timeline.start(1, tag)
    timeline.end_cycle()
  }

  expect tags(timeline) == List.filled_by(16, age => Size(17 - age))
}

test "results that finish together join in the order that they started" {
  var timeline = Timeline {}
  for cycles in [u8(3), 2, 1] {
    expect tags(timeline).is_empty()
    _ = timeline.start(cycles, cycles)
    timeline.end_cycle()
  }

  expect tags(timeline) == [1, 2, 3]
}

test "a fresh belt forgets what was on the old one, and what was in flight" {
  var timeline = Timeline {}
  timeline.begin(5, 1)
  _ = timeline.start(1, 2)
  timeline.begin(2, 3)
  timeline.end_cycle()
  expect tags(timeline) == [3, 3]
}

test "no two live values share a slot, and slots never run out" (
  count: Count,
  operators: List<instructions.Operator>,
) {
  var timeline = Timeline {}
  timeline.begin(count, 0)

  // A run of divisions is the busiest that the machine gets.
  for operator in operators + List.filled(16, instructions.Operator.div) {
    for _ in 0..operator.results { _ = timeline.start(operator.cycles, 0) }
    live = timeline.joined.last_items(16).map(value => value.slot)
      + timeline.in_flight.map(each => each.result.slot)
    expect Set.of(live).size == live.size
    timeline.end_cycle()
  }
}
