import ./nights

fn now_open(running: Drill) -> List<Concern> { concerns(running, Plan(running)) }

// How often, under the console's own play, a bus that had no way on is given one again.
fn second_chances(seed: nights.Seed) -> Int {
  var running = Drill(:numbered(seed)), before = List<Concern>(), chances = 0
  while not running.is_over() {
    if running.has_news() {
      chances += now_open(running)
        .count(it => it is :in_trouble(bus) and before.has(:no_way_on(bus)))
      planner.follow_advice(edit running)
      before = now_open(running)
      expect not before.any(concern => concern.is_about_orders())
    }

    running.tick()
  }

  chances
}

test "a stranded bus that gets a way on again is a new concern" {
  // That happens on about one night in a hundred.
  expect second_chances(150) > 0
}

test "a village that the plan can't clear is a concern only until it's cut off" {
  var running = Drill(:cloudburst)
  running.run_until(190)
  expect now_open(running).has(:falling_short(:mihingala))
  running.run_until(300)
  expect running.cut_off.has(:mihingala) and not now_open(running).has(:falling_short(:mihingala))
}
