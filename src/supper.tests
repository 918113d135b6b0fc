import ./heat { degrees }
import ./orders { Kind, Orders }
import ./players { dig_up, go_to, juggle, pass_ticks, serve, spot_of }
import ./picture { Palette }
import ./pit_scene
import ./screens { Screen }

fn empty_spot(game: Supper) -> Spot {
  all_spots.first_where(spot => game.owner_at(:buried(spot)) is none) else panic("the pit is full")
}

test "everyone's potato starts raw, in a spot of its own" (seed: Int) {
  game = Supper.new(seed)
  expect Set.of(Friend.all.map(friend => spot_of(game, friend).index())).size == 5
  expect game.potatoes.all(each => each.count(:raw) == 5)
}

test "the stick reads the heart of a potato, and the reading stays behind" {
  var game = Supper.new(1)
  spot = spot_of(game, :ada)
  pass_ticks(edit game, 1000)
  go_to(edit game, spot)
  expect game.reading_at(spot) is none
  game.act(:probe)
  pass_ticks(edit game, 20)
  reading = game.stick.heat
  expect (degrees(reading) - degrees(game.potato_of(:ada).layers[heart].heat)).abs() <= 1

  go_to(edit game, empty_spot(game))
  pass_ticks(edit game, 40)
  expect game.reading_at(spot) == reading and degrees(game.stick.heat) == 15
}

test "where there's no potato, the stick reads the ash" {
  var game = Supper.new(1)
  go_to(edit game, empty_spot(game))
  game.act(:probe)
  pass_ticks(edit game, 20)
  expect (degrees(game.stick.heat) - degrees(game.pit.heat_at(game.stick.spot))).abs() <= 1
}

test "lumps are felt in the eight spots around the stick" {
  var game = Supper.new(1)
  for i, index in [0, 1, 10, 20, 8] { game.places[i] = :buried(Spot.at(index)) }
  expect [0, 9, 10, 44].map(index => game.lumps_around(Spot.at(index))) == [2, 3, 3, 0]
}

// The same supper, but with each potato that's out of the stick's reach buried somewhere else.
fn reburied(game: Supper, is_out_of_reach: fn(Spot) -> Bool) -> Supper {
  var twin = copy game
  var free =
    all_spots.filter(spot => is_out_of_reach(spot) and game.owner_at(:buried(spot)) is none)
  for i in 0..friend_count {
    if game.places[i] is :buried(spot) and is_out_of_reach(spot) {
      twin.places[i] = :buried(free.pop() else panic("the pit is full"))
      twin.potatoes[i] = Potato.new(if game.potatoes[i].build is :huge { :small } else { :huge })
    }
  }

  twin
}

// The pit at both kinds of supper, in each palette.
fn pit_screens(game: Supper) -> List<Screen> {
  kinds = [Kind.ordinary, :picky(Orders.new(0))]
  kinds.flat_map(kind => Palette.all.map(palette => {
    Screen.showing(palette, (edit picture) => pit_scene.draw(edit picture, game, palette, kind))
  }))
}

type Moves = List<Direction> where it.size <= 10

test "nothing on the screen depends on where the unprobed potatoes are" (seed: u8, moves: Moves) {
  var game = Supper.new(Int(seed)), twin = reburied(game, _ => true)
  expect game.places != twin.places

  // The stick passes over a potato, and then rakes.
  spot = spot_of(game, :ada)
  go_to(edit game, spot)
  go_to(edit twin, spot)
  expect pit_screens(game) == pit_screens(twin)
  for action in [Action.switch_rake] + moves.map(direction => Action.move(direction)) {
    game.act(action)
    twin.act(action)
    pass_ticks(edit game, 20)
    pass_ticks(edit twin, 20)
  }

  expect pit_screens(game) == pit_screens(twin)
}

test "a probe tells nothing of potatoes beyond the patches around it" (seed: u8, spot: Spot) {
  var game = Supper.new(Int(seed))
  go_to(edit game, spot)
  var twin = reburied(game, other => other != spot and not other.touches(spot))
  game.act(:probe)
  twin.act(:probe)
  pass_ticks(edit game, 20)
  pass_ticks(edit twin, 20)
  expect pit_screens(game) == pit_screens(twin)
}

test "the stick drags embers only while the rake is down" {
  var game = Supper.new(1)
  heap = all_spots.first_where(spot => spot.column > 0 and game.pit.embers_at(spot) > 0)
    else panic("there are no embers")
  go_to(edit game, heap)
  before = game.pit.embers
  game.act(:move(:left))
  game.act(:move(:right))
  expect game.pit.embers == before
  game.act(:switch_rake)
  game.act(:move(:left))
  expect game.pit.embers_at(heap) < before[heap.index()]
}

test "digging in the wrong place only lets heat out" {
  var game = Supper.new(1)
  go_to(edit game, empty_spot(game))
  before = copy game
  game.act(:dig)
  expect game.news == :empty_hole and game.places == before.places
  expect game.pit.heat_at(game.stick.spot) < before.pit.heat_at(game.stick.spot)
}

test "a potato that's juggled reaches its owner's plate" {
  var game = Supper.new(1)
  friend = each(Friend.all)
  pass_ticks(edit game, 1000)
  serve(edit game, friend)
  expect game.place_of(friend) == :on_plate and game.news == :served(friend)
}

test "each plate is ten steps farther than the last, from Ada's to Esme's" {
  (friend, distance) = each((Friend.ada, 60), (:bo, 70), (:cleo, 80), (:dev, 90), (:esme, 100))
  var game = Supper.new(1)
  dig_up(edit game, friend)
  expect game.hands.walk?.distance == distance
}

test "a potato that's only held ends in the dirt, and the stick waits till then" {
  var game = Supper.new(1)
  dig_up(edit game, :bo)
  stick = game.stick
  game.act(each(Action.move(:left), :move(:right), :probe, :switch_rake, :dig))
  expect game.stick == stick and game.place_of(:bo) == :in_hand
  pass_ticks(edit game, 100)
  expect game.place_of(:bo) == :in_dirt and game.news == :fumbled(:bo)
}

test "supper ends when the last potato is out of the player's hands" {
  var game = Supper.new(1)
  for friend in Friend.all {
    expect not game.is_over
    serve(edit game, friend)
  }

  expect game.is_over
}

test "a dead fire ends supper, but not until the walk is done" {
  var game = Supper.new(1)
  dig_up(edit game, :ada)
  game.pit = Pit.cold()
  game.act(:call_supper)
  game.tick()
  expect game.pit.is_dead() and not game.is_over
  juggle(edit game)
  expect game.is_over and game.place_of(:ada) == :on_plate
}

fn cooking_of(cut: Potato) -> List<Int> { cut.layers.map(layer => Int(layer.cooking)) }

// Ten minutes in the night air, after which even the hottest potato is long past cooking.
fn left_to_cool(take lifted: Potato) -> Potato {
  for _ in 0..12_000 { lifted.bake(night_air) }
  lifted
}

type Seconds = Int where 0 <= it <= 30
data Turn { delay: Seconds, is_dropped: Bool }
type Early = Int where 1 <= it < friend_count
type Finish = last_potato | call_after(Early, Seconds) | fire_dies_after(Early, Seconds)

test "however and whenever supper ends, a lifted potato cuts as if it had long cooled" (
  seed: u8,
  turns: [Turn; friend_count],
  finish: Finish,
) {
  (lifts, last_delay) = match finish {
    :last_potato => (friend_count, 0)
    :call_after(count, delay) | :fire_dies_after(count, delay) => (count, delay)
  }

  var game = Supper.new(Int(seed)), cooled = List<Potato>()
  for at, turn in turns[..lifts] {
    pass_ticks(edit game, turn.delay * ticks_per_second)
    dig_up(edit game, Friend.all[at])
    cooled.push(left_to_cool(game.potatoes[at]))
    if not turn.is_dropped { juggle(edit game) }
    while game.hands.walk is not none { game.tick() }
  }

  pass_ticks(edit game, last_delay * ticks_per_second)
  match finish {
    :last_potato => {}
    :call_after(_, _) => game.act(:call_supper)
    :fire_dies_after(_, _) => {
      game.pit = Pit.cold()
      game.tick()
    }
  }

  expect game.is_over
  expect game.potatoes[..lifts].map(cooking_of) == cooled.map(cooking_of)
}

test "nothing changes once supper has been called" (action: Action) {
  var game = Supper.new(1)
  go_to(edit game, spot_of(game, :ada))
  game.act(:call_supper)
  before = copy game
  game.act(action)
  game.tick()
  expect game.is_over and game == before
}

test "however supper ends, a plate that was hot then counts as hot, though resting cools it" {
  var game = Supper.new(7)
  for friend in [Friend.ada, :cleo, :dev] { serve(edit game, friend) }

  finish = each(Finish.last_potato, :call_after(4, 0), :fire_dies_after(4, 0))
  while game.potato_of(:bo).layers[heart].heat < 90 * degree { game.tick() }
  dig_up(edit game, :bo)
  expect not game.has_hot_plate(:bo)
  juggle(edit game)
  match finish {
    :last_potato => dig_up(edit game, :esme)
    :call_after(_, _) => game.act(:call_supper)
    :fire_dies_after(_, _) => game.pit = Pit.cold()
  }

  pass_ticks(edit game, 100)
  expect game.is_over and game.potato_of(:bo).layers[heart].heat < 80 * degree
  expect Friend.all.filter(friend => game.has_hot_plate(friend)) == [:bo]
}
