import ./picture { Palette }
import ./players { dig_up, pass_ticks }
import ./screens { Screen, channels }

fn look(game: Supper, palette: Palette = :true_color) -> Screen {
  walk = game.hands.walk else panic("there's no walk")
  Screen.showing(palette, (edit picture) => draw(edit picture, game, walk))
}

// The right hand holds it for a while, and then the left one does.
fn carrying(friend: Friend, right_ticks: Int, left_ticks: Int) -> Supper {
  var game = Supper.new(1)
  dig_up(edit game, friend)
  pass_ticks(edit game, right_ticks)
  if left_ticks > 0 { game.act(:toss) }
  pass_ticks(edit game, left_ticks)
  game
}

test "each gauge shows its own palm, and the potato sits over the one that's filling" {
  (right_ticks, left_ticks, holder) = each((5, 0, 1), (40, 0, 1), (40, 8, 0), (10, 40, 0))
  game = carrying(:esme, right_ticks, left_ticks)
  screen = look(game)
  lit = screen.gauges().map(gauge => gauge.lit)
  expect lit == [game.hands.gauge(:left), game.hands.gauge(:right)] and lit[0] != lit[1]
  expect screen.gauge_under_potato() == screen.gauges()[holder]
  expect look(game, :shades).gauges() == screen.gauges()
}

test "the hand over the fuller gauge is the redder one" {
  (right_ticks, left_ticks) = each((40, 0), (10, 40))
  screen = look(carrying(:esme, right_ticks, left_ticks))
  by_heat = screen.gauges().sorted_by(gauge => gauge.lit)
  greens = by_heat.map(gauge => channels(screen.pixel((gauge.left + gauge.right) / 2, 36)).1)
  expect greens[0] > greens[1] + 50
}

test "the screen shouts just while the hand that holds the potato is full" {
  var game = carrying(:esme, 40, 0)
  while game.hands.gauge(:right) < gauge_cells {
    expect not look(game).text(20).contains("OW!")
    game.tick()
  }

  expect look(game).text(20).contains("OW! TOSS!")
  game.act(:toss)
  expect not look(game).text(20).contains("OW!")
}

// The last column in a row of pixels that has this color.
fn last_column(screen: Screen, y: Int, color: Rgb) -> Int {
  List.filled_by(80, x => screen.pixel(x, y)).find_last_where(pixel => pixel == color)
    else panic("it isn't drawn")
}

test "the walker gets to the owner's plate just as the walk ends" {
  friend = each(Friend.all)
  game = carrying(friend, 0, 0)
  gap_after = [0, Int(friend.distance)].map(steps => {
    walk = Walk { distance: friend.distance, steps }
    screen = Screen.showing(:true_color, (edit picture) => draw(edit picture, game, walk))
    last_column(screen, 11, cream) - last_column(screen, 8, 0x5a78b8)
  })

  expect gap_after[0] > 30 and gap_after[1] == 1
  expect look(game).text(0).ends_with("{friend.title}'s potato")
}

fn shows_advice(game: Supper, palette: Palette = :true_color) -> Bool {
  screen = look(game, palette)
  expect screen.gauges().map(gauge => (gauge.right - gauge.left, gauge.lit))
    == Side.all.map(side => (20, game.hands.gauge(side)))
  screen.text(21) == "Hold on longer, and blow on the free hand."
}

test "advice comes with the third hasty toss, and goes with the fifth step" {
  palette = each(Palette.true_color, :shades)
  var game = Supper.new(7)
  game.act(:move(:down))
  game.act(:dig)
  for toss in 1..=3 {
    expect not shows_advice(game, palette)
    for _ in 0..flight_ticks {
      game.act(:toss)  // Only the first of these is a toss, since the potato is then in the air.
      expect shows_advice(game, palette) == (toss == 3)
      game.tick()
    }
  }

  for steps in 0..=5 {
    expect game.hands.walk?.steps == steps and shows_advice(game, palette) == (steps < 5)
    game.tick()
  }
}

type Steps = Int where 0 <= it <= 6
type Holds = List<Steps> where it.size <= 8

// Takes each of these numbers of steps, and tosses after each.
fn expect_true_advice(holds: [Steps]) {
  var game = carrying(:esme, 0, 0), is_due = false
  for at, steps in holds {
    for step in 1..=steps {
      game.tick()
      expect shows_advice(game) == (is_due and step < 5)
    }

    game.act(:toss)
    is_due = at >= 2 and holds[at - 2..at + 1].all(held => held < 5)
    expect shows_advice(game) == is_due
    pass_ticks(edit game, flight_ticks)
  }
}

test "four steps are hasty, and five start the count again" {
  expect_true_advice([4, 4, 4, 4, 5, 0, 0, 0])
  expect_true_advice([5, 0, 0, 5, 0, 0, 0])
}

test "in any rhythm, there's advice just after three hasty tosses in a row" (holds: Holds) {
  set_time_limit(120s)
  expect_true_advice(holds)
}

test "hasty tosses aren't carried over to the next walk" {
  var game = carrying(:esme, 0, 0)
  for _ in 0..3 {
    game.act(:toss)
    pass_ticks(edit game, flight_ticks)
  }

  expect shows_advice(game)
  pass_ticks(edit game, 100)
  dig_up(edit game, :ada)
  expect not shows_advice(game)
  game.act(:toss)
  expect not shows_advice(game)
}
