const hot = 150 * degree

fn walking(distance: Distance) -> Hands {
  var hands = Hands.new()
  hands.lift(distance)
  hands
}

// Walks to the end, tossing whenever the potato has been held for `hold` ticks.
fn juggle(distance: Distance, skin: Heat, hold: Int, blows: Bool) -> Outcome {
  var hands = walking(distance), held = 0
  loop {
    outcome = hands.carry(skin)
    walk = hands.walk else return outcome
    if walk.is_held() { held += 1 }
    if blows and hands.gauge(walk.side.other()) >= 5 { hands.blow() }
    if held > hold {
      hands.toss()
      held = 0
    }
  }
}

test "even a cold potato can't be carried in one hand" {
  expect juggle(60, night_air, 1000, true) == :dropped
}

test "a steady rhythm reaches the nearest plate" { expect juggle(60, hot, 15, false) == :delivered }

test "the farthest plate takes some blowing" {
  expect juggle(100, hot, 15, false) == :dropped
  expect juggle(100, hot, 15, true) == :delivered
}

test "a palm cools more slowly than it heats" {
  var hands = walking(100)
  for _ in 0..20 { _ = hands.carry(hot) }
  expect (hands.gauge(:left), hands.gauge(:right)) == (0, 13)
  hands.toss()
  for _ in 0..20 { _ = hands.carry(hot) }
  expect (hands.gauge(:left), hands.gauge(:right)) == (10, 10)
}

test "a toss at the last moment saves the potato" {
  var hands = walking(100)
  while hands.gauge(:right) < gauge_cells { _ = hands.carry(hot) }
  for _ in 0..wince_ticks { expect hands.carry(hot) == :on_the_way }
  var too_slow = copy hands
  expect too_slow.carry(hot) == :dropped
  hands.toss()
  expect hands.carry(hot) == :on_the_way
}

test "a potato in the air can't be tossed, and the player waits for it" {
  var hands = walking(100)
  hands.toss()
  for _ in 0..flight_ticks {
    hands.toss()
    _ = hands.carry(hot)
  }

  expect hands.walk is some(walk) and walk.is_held() and walk.side == :left and walk.steps == 0
}

test "a puff cools the free palm, and then the player needs a breath" {
  var hands = walking(100)
  for _ in 0..20 { _ = hands.carry(hot) }
  hands.toss()
  hands.blow()
  expect hands.gauge(:right) == 8
  hands.blow()
  expect hands.gauge(:right) == 8
}

test "the next potato goes to the cooler hand" {
  var hands = walking(60)
  while hands.carry(hot) is :on_the_way {}
  hands.rest()
  hands.lift(60)
  expect hands.walk?.side == :left
}

// Acts on what the gauges showed 300 ms ago.
fn juggle_like_a_person(distance: Distance, skin: Heat) -> Outcome {
  var hands = walking(distance), seen = List<Hands>()
  loop {
    outcome = hands.carry(skin)
    walk = hands.walk else return outcome
    seen.push(hands)
    earlier = seen.get(seen.size - 7) else continue
    if earlier.walk?.side == walk.side and earlier.gauge(walk.side) >= 14 { hands.toss() }
    if earlier.gauge(walk.side.other()) >= 10 { hands.blow() }
  }
}

test "a person's reflexes can get any potato to the farthest plate" {
  expect juggle_like_a_person(100, each(15, 100, 200, 300, 400) * degree) == :delivered
}
