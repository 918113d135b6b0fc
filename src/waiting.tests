// The w key, which passes five seconds at once.
import ./pit { all_spots }
import ./players { above_start, pass_ticks, serve, start }
import ./sessions { Player, full_gauge }
import ./supper { Supper }

// ---- At the fire ----

test "w leaves the supper and the screen as five seconds of the clock do" {
  is_picky = each(true, false)
  keys = each("\x1b[A ", "r\x1b[D", "\r")
  var hurried = Player.new(7, is_picky: is_picky), patient = Player.new(7, is_picky: is_picky)
  _ = patient.press(keys)
  expect hurried.press("{keys}w") == patient.pass_ticks(100) and hurried.app == patient.app
}

test "a probe goes on reading through each w" {
  var player = Player.new(7)
  _ = player.press("\x1b[A ")
  for heat in [15, 23, 37, 55, 73, 90] {
    expect player.press("w").contains("{heat}° at its heart")
    expect player.screen().mark(above_start) == "{heat}°"
  }
}

test "presses of w that arrive together all count" {
  var player = Player.new(7)
  expect player.press("\x1b[A wwwwww").contains("90° at its heart") and player.app.game.ticks == 600
}

test "w leaves a lowered rake down, and neither rakes nor probes" {
  var player = Player.new(7)
  expect player.press("\x1b[A w\x1b[Brwwwww").contains("The rake is down")
  expect player.app.game.stick.spot == start

  var untouched = Supper.new(7)
  pass_ticks(edit untouched, 600)
  expect player.app.game.pit == untouched.pit
  screen = player.screen()
  expect all_spots.filter(spot => screen.mark(spot) != "") == [above_start]
  expect screen.mark(above_start) == "15°"
}

test "six presses of w cook Bo's potato right through" {
  var player = Player.new(7)
  _ = player.press("\x1b[A wwwwww")
  serve(edit player.app.game, :bo)
  expect player.call_supper().contains(": 5 of 25.")
  expect player.screen().seat_of("Bo").layers.join(" ") == "fluffy fluffy fluffy fluffy fluffy"
}

test "more presses of w burn Bo's potato, from the skin inward" {
  (presses, layers, said, score) = each(
    (11, "burnt fluffy fluffy fluffy fluffy", "Smoky!", 4),
    (21, "burnt burnt burnt burnt burnt", "Nice coal.", 0),
  )

  var player = Player.new(7)
  _ = player.press("\x1b[A" + "w".repeat(presses))
  serve(edit player.app.game, :bo)
  screen = player.call_supper()
  expect screen.contains(": {score} of 25.") and screen.contains("\"{said}\"")
  expect player.screen().seat_of("Bo").layers.join(" ") == layers
}

test "w chars a potato to order, and cools it on its plate" {
  var player = Player.new(7, is_picky: true)
  _ = player.press("\x1b[A ")
  expect player.press("w".repeat(8)).contains("It has 0 burnt layers")
  expect player.press("w").contains("It has 1 burnt layer")
  expect player.press("w".repeat(7)).contains("It has 2 burnt layers")
  serve(edit player.app.game, :bo)

  (presses, heat, points, said) =
    each((0, "hot", 10, "Heavenly!"), (11, "hot", 10, "Heavenly!"), (12, "not hot", 8, "Bit cold."))
  _ = player.press("w".repeat(presses))
  expect player.screen().friends() == "fluffy, {heat}, crispy, fluffy, crispy"
  screen = player.call_supper()
  expect screen.contains("Points: {points} of 50.") and screen.contains(said)
  expect player.screen().seat_of("Bo").layers.join(" ") == "burnt burnt fluffy fluffy fluffy"
}

test "w cools the palms" {
  var player = Player.new(7)
  _ = player.press("\x1b[A wwwwww")
  serve(edit player.app.game, :bo)
  expect player.app.game.hands.gauge(:left) + player.app.game.hands.gauge(:right) > 0
  expect player.press("ww\x1b[B\x1b[B\r").contains("Ada's potato")
  expect player.screen().gauges().map(gauge => gauge.lit) == [0, 0]
}

// ---- On a walk ----

test "w passes all five seconds on a walk that needs no more tosses" {
  var player = Player.new(1, :has_tossed)
  _ = player.dig_up_adas()
  for _ in 0..2 {
    _ = player.pass_ticks(28)
    _ = player.press(" ")
  }

  var by_clock = copy player.app.game
  pass_ticks(edit by_clock, 100)
  expect player.press("w").contains("On the plate! Ada") and player.app.game == by_clock
}

test "on any other walk, w stops a tick before the gauge fills" {
  var player = Player.new(1, :has_tossed)
  _ = player.dig_up_adas()
  expect not player.press(each("w", "www", " w")).contains(full_gauge)
  expect player.pass_ticks(1).contains("OW! TOSS!")
}

// ---- When w does nothing ----

test "w does nothing in the help or on a small screen, and isn't kept for later" {
  var player = Player.new(7, :in_help, is_picky: each(true, false))
  presses = "w".repeat(10)
  _ = player.press("{presses} p{presses} ")
  player.session.resize((60, 20))
  expect player.look().contains("Paused")
  _ = player.press(presses)
  player.session.resize((80, 24))
  _ = player.look()
  _ = player.press("\x1b[A ")
  expect player.pass_ticks(20).contains("15° at its heart") and player.app.game.ticks == 20
}

test "w does nothing while time waits for the first toss" {
  var player = Player.new(7)
  expect player.press("\x1b[A\rww").contains("time waits")
  _ = player.press(" ")
  _ = player.pass_ticks(1)
  expect player.app.game.ticks == 1
}

test "a wait ends with the fire, and w doesn't hurry the cutting" {
  var player = Player.new(7)
  expect player.press("w".repeat(46)).contains("Still buried")
  expect player.press("w").contains("THE FIRE IS OUT") and player.app.game.ticks == 4628
  for ticks in 0..60 {
    expect player.press("w").count("heart") == ticks / 12
    _ = player.pass_ticks(1)
  }

  var left_alone = Player.new(7).app
  while not left_alone.has_counted() { left_alone.tick() }
  _ = player.press("www")
  expect player.app == left_alone
  expect player.screen().seats().map(seat => seat.layers.join(" ")) == [
    "fluffy fluffy fluffy raw raw",
    "burnt burnt burnt burnt burnt",
    "fluffy raw raw raw raw",
    "raw raw raw raw raw",
    "raw raw raw raw raw",
  ]
}
