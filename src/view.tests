// What each key does, and which scene is shown. pace.tests has the clock, and waiting.tests has w.
import ./friends { Friend }
import ./heat { degrees }
import ./picture { Palette }
import ./players { below_start, dig_up, go_to, pass_ticks, serve, spot_of, start }
import ./sessions { Player, full_gauge }
import ./supper { Supper }

// ---- The help ----

test "the help explains ?, and that a lifted potato goes on cooking" {
  var player = Player.new(1, :in_help)
  expect player.look().contains("A ? is a potato with no reading: probe until the stick settles.")
  expect player.look().contains("A lifted potato goes on cooking")
}

test "a picky supper's help keeps the ordinary advice, and adds orders, hot plates and points" {
  var player = Player.new(1, :in_help, palette: each(Palette.all))
  (ordinary, ordinary_text) = (player.screen(), player.look())
  player.app.is_picky = true
  picky = player.look()
  for row in 10..24 { expect picky.contains(ordinary.text(row)) }
  for line in [
    "charred is a burnt skin and outer layer, with the rest fluffy.",
    "Ash above about 220° burns a skin in good time.",
    "how many layers are burnt.",
    "A plate is hot while its potato's heart is at 80° or more.",
    "if all five are, and 2 more if it's hot. The best score is 50.",
  ] {
    expect picky.contains(line) and not ordinary_text.contains(line)
  }
}

test "both kinds of help mention w, and fit on one page" {
  (is_picky, last_line) = each((false, "your free hand."), (true, "The best score is 50."))
  var player = Player.new(7, :in_help, is_picky, each(Palette.all))
  expect player.look().contains("Press w to wait: five seconds pass at once.")
  screen = player.screen()
  expect screen.text(0).starts_with("H O T") and screen.text(22).ends_with(last_line)
  expect screen.text(23) == "Space play   q quit"
}

// ---- At the fire ----

test "the pit offers w, and all its other keys" {
  var player = Player.new(7, is_picky: each(true, false), palette: each(Palette.all))
  (keys, rake) = each(("", "rake"), ("r", "lift the rake"))
  _ = player.press(keys)
  expect player.screen().text(22) == "Arrows move   Space probe   r {rake}   Enter dig   w wait 5 s"
  expect player.screen().text(23) == "c call supper now   p pause and help   q quit"
}

test "the arrows move the stick, and stop at the stones" {
  var player = Player.new(1, :has_tossed)
  _ = player.press("\x1b[A".repeat(4) + "\x1b[C\x1b[C\x1b[D\x1b[B")
  expect (player.app.game.stick.spot.column, player.app.game.stick.spot.row) == (5, 1)
}

test "r lowers and lifts the rake" {
  var player = Player.new(1, :has_tossed)
  expect player.press("r").contains("╔╦╦╦╦╗")
  expect not player.press("r").contains("╔╦╦╦╦╗")
}

test "probing a potato tells its heat" {
  var player = Player.new(1, :has_tossed)
  go_to(edit player.app.game, spot_of(player.app.game, :ada))
  _ = player.press(" ")
  screen = player.pass_ticks(10)
  expect screen.contains("Thunk!")
  expect screen.contains("Stick {degrees(player.app.game.stick.heat)}°")
}

test "a probe leaves its mark even if the next arrow comes before a tick" {
  var player = Player.new(1, :has_tossed)
  _ = player.press(" \x1b[C")
  _ = player.pass_ticks(5)

  // Three potatoes lie around the middle patch of this fire.
  expect player.screen().mark(start) == "3"
}

test "a potato that's probed between two ticks with a hot stick is marked ?" {
  var player = Player.new(7)
  _ = player.press(" ")
  _ = player.pass_ticks(20)
  _ = player.press("\x1b[B \x1b[A")
  expect player.app.game.ticks == 20 and player.screen().mark(below_start) == "?"
}

// ---- On a walk ----

test "the walk shows the order under the owner's name, at a picky supper alone" {
  (friend, order) = each((Friend.ada, "fluffy"), (:bo, "charred"), (:esme, "crispy"))
  var player = Player.new(7, is_picky: true, palette: each(Palette.all))
  dig_up(edit player.app.game, friend)
  expect player.screen().text(0, 63, 17) == "{friend.title}'s potato"
  expect player.screen().text(1, 63, 17) == "ordered {order}"
  player.app.is_picky = false
  expect player.screen().text(1) == ""
}

test "an arrow tosses only toward the free hand" {
  var player = Player.new(1, :has_tossed)
  _ = player.dig_up_adas()
  _ = player.press("\x1b[C")
  expect player.app.game.hands.walk?.has_tossed == false
  _ = player.press("\x1b[D")
  expect player.app.game.hands.walk?.side == :left
}

test "Up blows, and then waits for a breath" {
  var player = Player.new(1, :has_tossed)
  _ = player.dig_up_adas()
  expect player.press("\x1b[A").contains("pfff")
  expect player.pass_ticks(29).contains("breathing in")
  expect player.pass_ticks(1).contains("blow on the free hand")
}

test "tossing with Space gets a potato to its plate" {
  var player = Player.new(1, :has_tossed)
  _ = player.dig_up_adas()
  for _ in 0..2 {
    _ = player.pass_ticks(28)
    _ = player.press(" ")
  }

  expect player.pass_ticks(25).contains("On the plate! Ada")
}

test "the gauges read the same without color" {
  var player = Player.new(1, :has_tossed, palette: :shades)
  _ = player.dig_up_adas()
  expect player.pass_ticks(55).contains(full_gauge)
}

// ---- The count, and the next fire ----

test "the last screen cuts open every potato once, and counts them" {
  var player = Player.new(1, :has_tossed)
  pass_ticks(edit player.app.game, 1500)
  serve(edit player.app.game, :cleo)
  dig_up(edit player.app.game, :esme)
  pass_ticks(edit player.app.game, 100)
  expect not player.press("c").contains("heart")

  screen = player.pass_ticks(60)
  lines = screen.lines()
  expect lines[1].words().list() == ["Cleo", "Esme", "Ada", "Bo", "Dev"]
  expect lines[2].words().list().join(" ") == "on a plate in the dirt" + " in the ash".repeat(3)
  for depth in 0..5 {
    words = lines[13 + depth].words().list()
    for seat, friend in [Friend.cleo, :esme, :ada, :bo, :dev] {
      expect words[2 * seat + 1] == "{player.app.game.potato_of(friend).layers[depth].doneness()}"
    }
  }

  expect screen.contains("1 served, 1 dropped, 3 left in the ashes")
}

test "the longest seed fits beside the keys" {
  var player = Player.new(Int.min_value(), is_picky: true)
  _ = player.call_supper()
  expect player.screen().text(23).words().list().join(" ")
    == "n new fire k ordinary supper q quit picky seed -9223372036854775808"
}

test "n lights a new fire, but only after the count" {
  var player = Player.new(1, :has_tossed)
  expect player.press("cn").contains("SUPPER TIME")
  _ = player.pass_ticks(60)
  expect player.press("n").contains("Still buried: 5 potatoes") and player.app.seed == 2
}

test "a new fire is just the one that its seed gives, and has a count of its own" {
  var player = Player.new(1, :has_tossed)
  expect player.call_supper().contains("seed 1")
  _ = player.press("n")
  expect player.app.game == App.new(2, :true_color).game
  screen = player.press("c")
  expect screen.contains("seed 2") and not screen.contains("heart")
}

test "after the count, n keeps the kind of supper, and k lights the same fire as the other kind" {
  var player = Player.new(7, is_picky: true)
  expect player.screen().friends() == "fluffy, charred, crispy, fluffy, crispy"
  expect player.call_supper().contains("0 of 50.")
  expect player.screen().text(23, 0, 45) == "n new fire   k ordinary supper   q quit"
  expect player.screen().text(23, 45, 35) == "picky seed 7"

  _ = player.press("n")
  expect player.screen().friends() == "charred, crispy, fluffy, crispy, fluffy"
  _ = player.press(" ")
  _ = player.pass_ticks(5)
  _ = player.call_supper()
  _ = player.press("k")
  expect player.app.game == Supper.new(8)
  expect player.screen().friends() == "hungry, hungry, hungry, hungry, hungry"
  expect not player.press("c").contains("heart")
  expect player.pass_ticks(60).contains("0 of 25.")
  expect player.screen().text(23, 0, 45) == "n new fire   k picky supper   q quit"
  expect player.screen().text(23, 45, 35) == "seed 8"

  _ = player.press("k")
  expect player.app.game == Supper.new(8)
  expect player.screen().friends() == "charred, crispy, fluffy, crispy, fluffy"
}

test "k does nothing at the pit, in the help, on a walk or during the count" {
  var player = Player.new(7, is_picky: each(true, false))
  _ = player.press(each("r", "p", "\x1b[A\r", "c"))
  _ = player.pass_ticks(3)
  before = copy player.app
  _ = player.press("k")
  expect player.app == before
}

// ---- Any keys ----

test "any keys can be pressed on a screen of any size" (size: (u8, u8), choices: List<u8>) {
  set_time_limit(120s)
  var player = Player.new(1, :has_tossed)
  go_to(edit player.app.game, spot_of(player.app.game, :ada))
  for choice in choices.first_items(12) {
    events = player.session.active_events()
    player.session.send_event(events[choice % events.size])
    _ = player.pass_ticks(1)
  }

  player.session.resize((Int(size.0), Int(size.1)))
  _ = player.press("q")
  expect player.session.has_quit()
}

type Ticks = Int where 1 <= it <= 40
type Presses = List<(u8, Ticks)> where it.size <= 8

test "the same keys play the same in both kinds of supper" (presses: Presses) {
  set_time_limit(120s)
  keys = ["\x1b[A", "\x1b[B", "\x1b[C", "\x1b[D", " ", "r", "\r", "\x1b[A\r", "c", "w"]
  games = [true, false].map(is_picky => {
    var player = Player.new(7, is_picky: is_picky)
    for (choice, ticks) in presses {
      _ = player.press(keys[choice % keys.size])
      for _ in 0..ticks { player.app.tick() }
    }

    player.app.game
  })

  expect games[0] == games[1]
}
