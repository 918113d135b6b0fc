// Whole suppers, played in different ways, to check that skill pays and that a person can win.
import ./friends { Friend }
import ./heat { degrees }
import ./pit { Spot, all_spots }
import ./players { go_to, pass_ticks, serve, spot_of }
import ./score { Score }
import ./supper { Supper, ticks_per_second }

const fires = 12

// About how long a person takes to find the potatoes.
const search_ticks = 30 * ticks_per_second

fn is_buried(game: Supper, friend: Friend) -> Bool { game.place_of(friend) is :buried(_) }

// Ignores the stick and the rake, and digs everything up after this long.
fn dig_blindly(seed: Int, seconds: Int) -> Int {
  var game = Supper.new(seed)
  pass_ticks(edit game, seconds * ticks_per_second)
  for friend in Friend.all { serve(edit game, friend) }
  Score.of(game, :ordinary).points
}

fn drag(edit game: Supper, from: Spot, to: Spot) {
  go_to(edit game, from)
  game.act(:switch_rake)
  go_to(edit game, to)
  game.act(:switch_rake)
}

fn nearest_free(game: Supper, to: Spot, is_wanted: fn(Spot) -> Bool) -> Spot? {
  all_spots
    .filter(spot => game.owner_at(:buried(spot)) is none and is_wanted(spot))
    .min_by(spot => (spot.column - to.column).abs() + (spot.row - to.row).abs())
}

// Probes a potato, and then serves it, warms it or cools it by what the stick says.
fn tend(edit game: Supper, friend: Friend) {
  spot = spot_of(game, friend)
  go_to(edit game, spot)
  game.act(:probe)
  pass_ticks(edit game, ticks_per_second)
  (ash, has_embers) = (degrees(game.pit.heat_at(spot)), game.pit.embers_at(spot) > 20_000)
  if degrees(game.stick.heat) >= 88 {
    serve(edit game, friend)
  } else if ash < 140 and not has_embers {
    heap = nearest_free(game, spot, other => game.pit.embers_at(other) > 10_000) else return
    drag(edit game, heap, spot)
  } else if ash > 200 and has_embers {
    bare = nearest_free(game, spot, other => game.pit.embers_at(other) == 0) else return
    drag(edit game, spot, bare)
  }
}

fn cook_with_care(seed: Int) -> Int {
  var game = Supper.new(seed)
  pass_ticks(edit game, search_ticks)
  while not game.is_over {
    for friend in Friend.all {
      if is_buried(game, friend) { tend(edit game, friend) }
    }
  }

  Score.of(game, :ordinary).points
}

test "the stick and the rake beat any amount of blind waiting" {
  set_time_limit(120s)
  seeds = List.filled_by(fires, seed => seed)
  careful = seeds.map(seed => cook_with_care(seed))
  expect careful.all(score => score >= 21) and careful.has(25)
  for seconds in [0, 30, 60, 120] {
    expect seeds.sum(seed => dig_blindly(seed, seconds)) < careful.sum() * 2 / 3
  }
}
