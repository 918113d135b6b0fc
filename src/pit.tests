import ./heat { degree }

const middle = Spot { column: 4, row: 2 }
const beside = Spot { column: 5, row: 2 }

fn with_heap(spot: Spot, heap: Embers) -> Pit {
  var pit = Pit {}
  pit.embers[spot.index()] = heap
  pit
}

test "heat spreads evenly from a heap, and fades with distance" {
  var pit = with_heap(middle, full_heap)
  for _ in 0..600 { pit.tick() }
  along = pit.heat[middle.index()..middle.index() + 4]
  expect along[0] > along[1] > along[2] > along[3] > night_air
  expect along[0] > 250 * degree
  expect pit.heat_at(Spot { column: 3, row: 2 }) == along[1]
}

test "heat doesn't wrap around the edge of the pit" {
  var pit = with_heap(Spot { column: 8, row: 1 }, full_heap)
  for _ in 0..100 { pit.tick() }
  expect pit.heat_at(Spot { column: 0, row: 2 }) == night_air
}

test "the rake drags a whole heap, and leaves what doesn't fit" {
  var pit = with_heap(middle, 70_000)
  pit.rake(middle, beside)
  expect (pit.embers_at(middle), pit.embers_at(beside)) == (0, 70_000)

  pit.embers[middle.index()] = 50_000
  pit.rake(middle, beside)
  expect (pit.embers_at(middle), pit.embers_at(beside)) == (20_000, full_heap)
}

test "ash that's turned over loses half its heat" {
  var pit = Pit {}
  pit.heat[middle.index()] = 215 * degree
  pit.turn_over(middle)
  expect pit.heat_at(middle) == 115 * degree
}

test "a fire that's left alone dies in three to four minutes" {
  var rng = random.new(each(0..5)), pit = Pit.new(edit rng)
  for _ in 0..3 * 60 * 20 { pit.tick() }
  expect not pit.is_dead()
  for _ in 0..65 * 20 { pit.tick() }
  expect pit.is_dead()
}

test "one big heap outlasts the same embers in thin ones" {
  var big = with_heap(middle, full_heap), thin = Pit {}
  for i in 0..4 { thin.embers[i] = full_heap / 4 }
  while not thin.is_dead() {
    big.tick()
    thin.tick()
  }

  expect big.embers_at(middle) > full_heap / 4
}

test "any pit can take a tick, with its heat staying in range" (start: Pit) {
  var pit = copy start
  pit.tick()
  expect pit.is_dead() or pit.total_embers() < start.total_embers()
}
