// A Session runs the view with no terminal.
import extra/tui { Frame }
import ./friends { Friend }
import ./heat { degrees }
import ./picture { Palette }
import ./pit { all_spots }
import ./players { above_start, below_start, dig_up, go_to, pass_ticks, serve, spot_of, start }
import ./screens { Screen }
import ./supper { Supper, tick_length }

type Player { app: App, session: ui.Session }

fn Player.beginner() -> Player {
  Player { app: App.new(1, :true_color), session: ui.Session.new((80, 24)) }
}

// One who is past the help, and has juggled before.
fn Player.new() -> Player {
  var player = Player.beginner()
  player.app.has_ever_tossed = true
  _ = player.press(" ")
  player
}

fn Player.frame(edit self) -> Frame {
  @session.render((edit provider) => with ui.View = edit provider { show(edit @app) })
}

fn Player.look(edit self) -> Text { @frame().text() }

fn Player.press(edit self, keys: Str) -> Text {
  @session.send_keys(keys)
  @look()
}

fn Player.wait(edit self, ticks: Int) -> Text {
  var screen = Text()
  for _ in 0..ticks {
    @session.advance(tick_length)
    screen = @look()
  }

  screen
}

test "the arrows move the stick, and stop at the stones" {
  var player = Player.new()
  _ = player.press("\x1b[A".repeat(4) + "\x1b[C\x1b[C\x1b[D\x1b[B")
  expect (player.app.game.stick.spot.column, player.app.game.stick.spot.row) == (5, 1)
}

test "r lowers and lifts the rake" {
  var player = Player.new()
  expect player.press("r").contains("╔╦╦╦╦╗")
  expect not player.press("r").contains("╔╦╦╦╦╗")
}

test "probing a potato tells its heat" {
  var player = Player.new()
  go_to(edit player.app.game, spot_of(player.app.game, :ada))
  _ = player.press(" ")
  screen = player.wait(10)
  expect screen.contains("Thunk!")
  expect screen.contains("Stick {degrees(player.app.game.stick.heat)}°")
}

test "a probe leaves its mark even if the next arrow comes before a tick" {
  var player = Player.new()
  _ = player.press(" \x1b[C")
  _ = player.wait(5)

  // Three potatoes lie around the middle patch of this fire.
  expect player.screen().mark(start) == "3"
}

test "a potato that's probed between two ticks with a hot stick is marked ?" {
  var player = Player.new()
  player.app.game = Supper.new(7)
  _ = player.press(" ")
  _ = player.wait(20)
  _ = player.press("\x1b[B \x1b[A")
  expect player.app.game.ticks == 20 and player.screen().mark(below_start) == "?"
}

test "the help explains ?, and that a lifted potato goes on cooking" {
  var player = Player.beginner()
  expect player.look().contains("A ? is a potato with no reading: probe until the stick settles.")
  expect player.look().contains("A lifted potato goes on cooking")
}

test "the fire goes on without any keys" {
  var player = Player.new()
  _ = player.wait(20)
  expect player.app.game.ticks == 20
}

test "a tick is a twentieth of a second, however many keys are pressed" {
  var player = Player.new()
  for _ in 0..100 {
    player.session.advance(10ms)
    _ = player.press("r")
  }

  expect player.app.game.ticks == 20
}

const full_gauge = "[■■■■■■■■■■■■■■■■■■■■]"

fn Player.dig_up_adas(edit self) -> Text {
  go_to(edit @app.game, spot_of(@app.game, :ada))
  @press("\r")
}

test "a potato is dropped only after the screen has shown a full gauge for nine ticks" {
  var player = Player.new(), warnings = 0
  var screen = player.dig_up_adas()
  while screen.contains("Ada's potato\n") {
    if screen.contains(full_gauge) and screen.contains("OW! TOSS!") { warnings += 1 }
    screen = player.wait(1)
  }

  expect screen.contains("rolls away into the dirt") and warnings == 9
}

type Ticks = Int where 1 <= it <= 40
type Juggle = hold(Ticks) | toss | blow | wait | pause | shrink | stall
type Juggles = List<Juggle> where it.size <= 8

// A player who knows nothing but the screen. `warnings` counts the latest frames in a row that had
// a full gauge under the potato.
type Watcher { player: Player, warnings: Int = 0 }

// Looks at each frame, and then lets this much time pass.
fn Watcher.watch(edit self, frames: Int, time: Duration = 50ms) {
  for _ in 0..frames {
    screen = Screen.of(@player.frame())
    if screen.gauges().is_empty() { return }
    is_warned = screen.gauge_under_potato() is some(gauge) and gauge.is_full()
    @warnings = if is_warned { @warnings + 1 } else { 0 }
    @player.session.advance(time)
  }

  _ = @player.frame()
}

// Digs up Esme's potato, juggles, and then only holds on.
fn watch_walk(juggles: [Juggle]) -> Watcher {
  var watcher = Watcher { player: Player.new() }
  dig_up(edit watcher.player.app.game, :esme)
  _ = watcher.player.look()
  for juggle in juggles {
    match juggle {
      :hold(ticks) => watcher.watch(ticks)
      :toss => _ = watcher.player.press(" ")
      :blow => _ = watcher.player.press("\x1b[A")
      :wait => _ = watcher.player.press("w")
      :stall => watcher.watch(1, 5s)  // As after Ctrl-Z. main.tests stalls the terminal.
      :pause => {
        _ = watcher.player.press("p")
        _ = watcher.player.wait(10)
        _ = watcher.player.press("p")
      }
      :shrink => {
        watcher.player.session.resize((80, 20))
        _ = watcher.player.look()
        _ = watcher.player.wait(10)
        watcher.player.session.resize((80, 24))
      }
    }

    if watcher.player.app.game.hands.walk is none { break }
  }

  watcher.watch(100)
  watcher
}

test "no pause, small screen or stall shortens the warning under either hand" {
  first_hand: List<Juggle> = [:hold(40), :hold(11)]
  second_hand: List<Juggle> = [:hold(1), :toss, :hold(40), :hold(12)]
  var juggles = each(first_hand, second_hand)
  juggles.push(each(Juggle.pause, :shrink, :stall, :blow))
  watcher = watch_walk(juggles)
  expect watcher.player.app.game.place_of(:esme) == :in_dirt and watcher.warnings == 9
}

test "however it's juggled, a potato falls only after nine frames of warning" (juggles: Juggles) {
  set_time_limit(120s)
  watcher = watch_walk(juggles)
  place = watcher.player.app.game.place_of(:esme)
  expect place == :on_plate or (place == :in_dirt and watcher.warnings == 9)
}

test "an arrow tosses only toward the free hand" {
  var player = Player.new()
  _ = player.dig_up_adas()
  _ = player.press("\x1b[C")
  expect player.app.game.hands.walk?.has_tossed == false
  _ = player.press("\x1b[D")
  expect player.app.game.hands.walk?.side == :left
}

test "Up blows, and then waits for a breath" {
  var player = Player.new()
  _ = player.dig_up_adas()
  expect player.press("\x1b[A").contains("pfff")
  expect player.wait(29).contains("breathing in")
  expect player.wait(1).contains("blow on the free hand")
}

test "tossing with Space gets a potato to its plate" {
  var player = Player.new()
  _ = player.dig_up_adas()
  for _ in 0..2 {
    _ = player.wait(28)
    _ = player.press(" ")
  }

  expect player.wait(25).contains("On the plate! Ada")
}

test "the last screen cuts open every potato once, and counts them" {
  var player = Player.new()
  pass_ticks(edit player.app.game, 1500)
  serve(edit player.app.game, :cleo)
  dig_up(edit player.app.game, :esme)
  pass_ticks(edit player.app.game, 100)
  expect not player.press("c").contains("heart")

  screen = player.wait(60)
  lines = screen.lines()
  expect lines[1].words().list() == ["Cleo", "Esme", "Ada", "Bo", "Dev"]
  expect lines[2].words().list().join(" ") == "on a plate in the dirt" + " in the ash".repeat(3)
  for depth in 0..5 {
    words = lines[13 + depth].words().list()
    for seat, friend in [Friend.cleo, :esme, :ada, :bo, :dev] {
      expect words[2 * seat + 1] == "{player.app.game.potato_of(friend).layers[depth].doneness()}"
    }
  }

  expect screen.contains("1 served, 1 dropped, 3 left in the ashes")
}

test "n lights a new fire, but only after the count" {
  var player = Player.new()
  expect player.press("cn").contains("SUPPER TIME")
  _ = player.wait(60)
  expect player.press("n").contains("Still buried: 5 potatoes") and player.app.seed == 2
}

test "a new fire is just the one that its seed gives, and has a count of its own" {
  var player = Player.new()
  _ = player.press("c")
  expect player.wait(60).contains("seed 1")
  _ = player.press("n")
  expect player.app.game == App.new(2, :true_color).game
  screen = player.press("c")
  expect screen.contains("seed 2") and not screen.contains("heart")
}

test "the fire waits while the help is shown, at the start or after p" {
  var player = Player.beginner()
  expect player.wait(5).contains("nobody remembers where") and player.app.game.ticks == 0
  _ = player.press(" ")
  _ = player.wait(3)
  _ = player.press("p\rc")
  expect player.wait(5).contains("nobody remembers where") and player.app.game.ticks == 3
  expect player.press("p").contains("Still buried")
}

test "time waits for a beginner's first toss" {
  var player = Player.beginner()
  _ = player.press(" ")
  _ = player.dig_up_adas()
  expect player.wait(70).contains("time waits") and player.app.game.hands.gauge(:right) == 0
  _ = player.press(" ")
  expect not player.wait(10).contains("time waits") and player.app.game.hands.gauge(:left) > 0
}

test "no gauge fills on a screen that's too small to show it" {
  var player = Player.new()
  _ = player.dig_up_adas()
  player.session.resize(each((79, 24), (80, 23)))

  // The view learns its size from layout, which comes after a tick that's due at that same moment.
  var stopped = copy player.app.game
  stopped.tick()
  expect player.wait(100).contains("needs 80 columns") and player.app.game == stopped
  player.session.resize((80, 24))
  _ = player.look()
  expect player.wait(10).contains("[■■■")
}

test "the gauges read the same without color" {
  var player = Player.new()
  player.app.palette = :shades
  _ = player.dig_up_adas()
  expect player.wait(55).contains(full_gauge)
}

test "any keys can be pressed on a screen of any size" (size: (u8, u8), choices: List<u8>) {
  set_time_limit(120s)
  var player = Player.new()
  go_to(edit player.app.game, spot_of(player.app.game, :ada))
  for choice in choices.first_items(12) {
    events = player.session.active_events()
    player.session.send_event(events[choice % events.size])
    _ = player.wait(1)
  }

  player.session.resize((Int(size.0), Int(size.1)))
  _ = player.press("q")
  expect player.session.has_quit()
}

// One who is past the help of a picky supper.
fn Player.picky(seed: Int, palette: Palette = :true_color) -> Player {
  var player = Player.beginner()
  player.app = App.new(seed, palette, is_picky: true)
  _ = player.press(" ")
  player
}

fn Player.screen(edit self) -> Screen { Screen.of(@frame()) }

test "the walk shows the order under the owner's name, at a picky supper alone" {
  (friend, order) = each((Friend.ada, "fluffy"), (:bo, "charred"), (:esme, "crispy"))
  var player = Player.picky(7, each(Palette.all))
  dig_up(edit player.app.game, friend)
  expect player.screen().text(0, 63, 17) == "{friend.title}'s potato"
  expect player.screen().text(1, 63, 17) == "ordered {order}"
  player.app.is_picky = false
  expect player.screen().text(1) == ""
}

test "after the count, n keeps the kind of supper, and k lights the same fire as the other kind" {
  var player = Player.picky(7)
  expect player.screen().friends() == "fluffy, charred, crispy, fluffy, crispy"
  _ = player.press("c")
  expect player.wait(60).contains("0 of 50.")
  expect player.screen().text(23, 0, 45) == "n new fire   k ordinary supper   q quit"
  expect player.screen().text(23, 45, 35) == "picky seed 7"

  _ = player.press("n")
  expect player.screen().friends() == "charred, crispy, fluffy, crispy, fluffy"
  _ = player.press(" ")
  _ = player.wait(5)
  _ = player.press("c")
  _ = player.wait(60)
  _ = player.press("k")
  expect player.app.game == Supper.new(8)
  expect player.screen().friends() == "hungry, hungry, hungry, hungry, hungry"
  expect not player.press("c").contains("heart")
  expect player.wait(60).contains("0 of 25.")
  expect player.screen().text(23, 0, 45) == "n new fire   k picky supper   q quit"
  expect player.screen().text(23, 45, 35) == "seed 8"

  _ = player.press("k")
  expect player.app.game == Supper.new(8)
  expect player.screen().friends() == "charred, crispy, fluffy, crispy, fluffy"
}

test "k does nothing at the pit, in the help, on a walk or during the count" {
  var player = Player.picky(7)
  player.app.is_picky = each(true, false)
  _ = player.press(each("r", "p", "\x1b[A\r", "c"))
  _ = player.wait(3)
  before = copy player.app
  _ = player.press("k")
  expect player.app == before
}

test "the longest seed fits beside the keys" {
  var player = Player.picky(Int.min_value())
  _ = player.press("c")
  _ = player.wait(60)
  expect player.screen().text(23).words().list().join(" ")
    == "n new fire k ordinary supper q quit picky seed -9223372036854775808"
}

type Presses = List<(u8, Ticks)> where it.size <= 8

test "the same keys play the same in both kinds of supper" (presses: Presses) {
  set_time_limit(120s)
  keys = ["\x1b[A", "\x1b[B", "\x1b[C", "\x1b[D", " ", "r", "\r", "\x1b[A\r", "c", "w"]
  games = [true, false].map(is_picky => {
    var player = Player.picky(7)
    player.app.is_picky = is_picky
    for (choice, ticks) in presses {
      _ = player.press(keys[choice % keys.size])
      for _ in 0..ticks { player.app.tick() }
    }

    player.app.game
  })

  expect games[0] == games[1]
}

test "a picky supper's help keeps the ordinary advice, and adds orders, hot plates and points" {
  var player = Player.beginner()
  player.app.palette = each(Palette.all)
  (ordinary, ordinary_text) = (player.screen(), player.look())
  player.app.is_picky = true
  picky = player.look()
  for row in 10..24 { expect picky.contains(ordinary.text(row)) }
  for line in [
    "charred is a burnt skin and outer layer, with the rest fluffy.",
    "Ash above about 220° burns a skin in good time.",
    "how many layers are burnt.",
    "A plate is hot while its potato's heart is at 80° or more.",
    "if all five are, and 2 more if it's hot. The best score is 50.",
  ] {
    expect picky.contains(line) and not ordinary_text.contains(line)
  }
}

// One who is past the help with seed 7. Bo's small potato is above the start, and Ada's is below.
fn Player.at_seed_7(is_picky: Bool = false) -> Player {
  var player = Player.picky(7)
  player.app.is_picky = is_picky
  player
}

test "w leaves the supper and the screen as five seconds of the clock do" {
  is_picky = each(true, false)
  keys = each("\x1b[A ", "r\x1b[D", "\r")
  var hurried = Player.at_seed_7(is_picky), patient = Player.at_seed_7(is_picky)
  _ = patient.press(keys)
  expect hurried.press("{keys}w") == patient.wait(100) and hurried.app == patient.app
}

test "a probe goes on reading through each w" {
  var player = Player.at_seed_7()
  _ = player.press("\x1b[A ")
  for heat in [15, 23, 37, 55, 73, 90] {
    expect player.press("w").contains("{heat}° at its heart")
    expect player.screen().mark(above_start) == "{heat}°"
  }
}

test "presses of w that arrive together all count" {
  var player = Player.at_seed_7()
  expect player.press("\x1b[A wwwwww").contains("90° at its heart") and player.app.game.ticks == 600
}

test "w leaves a lowered rake down, and neither rakes nor probes" {
  var player = Player.at_seed_7()
  expect player.press("\x1b[A w\x1b[Brwwwww").contains("The rake is down")
  expect player.app.game.stick.spot == start

  var untouched = Supper.new(7)
  pass_ticks(edit untouched, 600)
  expect player.app.game.pit == untouched.pit
  screen = player.screen()
  expect all_spots.filter(spot => screen.mark(spot) != "") == [above_start]
  expect screen.mark(above_start) == "15°"
}

test "a wait ends with the fire, and w doesn't hurry the cutting" {
  var player = Player.at_seed_7()
  expect player.press("w".repeat(46)).contains("Still buried")
  expect player.press("w").contains("THE FIRE IS OUT") and player.app.game.ticks == 4628
  for ticks in 0..60 {
    expect player.press("w").count("heart") == ticks / 12
    _ = player.wait(1)
  }

  var left_alone = Player.at_seed_7().app
  while not left_alone.has_counted() { left_alone.tick() }
  _ = player.press("www")
  expect player.app == left_alone
  expect player.screen().seats().map(seat => seat.layers.join(" ")) == [
    "fluffy fluffy fluffy raw raw",
    "burnt burnt burnt burnt burnt",
    "fluffy raw raw raw raw",
    "raw raw raw raw raw",
    "raw raw raw raw raw",
  ]
}

test "w does nothing in the help or on a small screen, and isn't kept for later" {
  var player = Player.beginner()
  player.app = App.new(7, :true_color, each(true, false))
  presses = "w".repeat(10)
  _ = player.press("{presses} p{presses} ")
  player.session.resize((60, 20))
  expect player.look().contains("Paused")
  _ = player.press(presses)
  player.session.resize((80, 24))
  _ = player.look()
  _ = player.press("\x1b[A ")
  expect player.wait(20).contains("15° at its heart") and player.app.game.ticks == 20
}

test "w does nothing while time waits for the first toss" {
  var player = Player.at_seed_7()
  expect player.press("\x1b[A\rww").contains("time waits")
  _ = player.press(" ")
  _ = player.wait(1)
  expect player.app.game.ticks == 1
}

test "w passes all five seconds on a walk that needs no more tosses" {
  var player = Player.new()
  _ = player.dig_up_adas()
  for _ in 0..2 {
    _ = player.wait(28)
    _ = player.press(" ")
  }

  var by_clock = copy player.app.game
  pass_ticks(edit by_clock, 100)
  expect player.press("w").contains("On the plate! Ada") and player.app.game == by_clock
}

test "on any other walk, w stops a tick before the gauge fills" {
  var player = Player.new()
  _ = player.dig_up_adas()
  expect not player.press(each("w", "www", " w")).contains(full_gauge)
  expect player.wait(1).contains("OW! TOSS!")
}

test "w never shortens the warning before a drop" {
  watcher = watch_walk([:wait, :hold(each(1, 4, 8)), :wait, :wait])
  expect watcher.player.app.game.place_of(:esme) == :in_dirt and watcher.warnings == 9
}

// Calls supper, and returns the screen after the count.
fn Player.call_supper(edit self) -> Text {
  _ = @press("c")
  @wait(60)
}

test "six presses of w cook Bo's potato right through" {
  var player = Player.at_seed_7()
  _ = player.press("\x1b[A wwwwww")
  serve(edit player.app.game, :bo)
  expect player.call_supper().contains(": 5 of 25.")
  expect player.screen().seat_of("Bo").layers.join(" ") == "fluffy fluffy fluffy fluffy fluffy"
}

test "more presses of w burn Bo's potato, from the skin inward" {
  (presses, layers, said, score) = each(
    (11, "burnt fluffy fluffy fluffy fluffy", "Smoky!", 4),
    (21, "burnt burnt burnt burnt burnt", "Nice coal.", 0),
  )

  var player = Player.at_seed_7()
  _ = player.press("\x1b[A" + "w".repeat(presses))
  serve(edit player.app.game, :bo)
  screen = player.call_supper()
  expect screen.contains(": {score} of 25.") and screen.contains("\"{said}\"")
  expect player.screen().seat_of("Bo").layers.join(" ") == layers
}

test "time waits for a toss only once in a sitting" {
  var player = Player.at_seed_7()
  _ = player.press("\x1b[A\r ")
  expect player.wait(100).contains("Bo's potato rolls away")
  _ = player.call_supper()
  expect not player.press("k\x1b[A\r").contains("time waits")
  expect player.wait(100).contains("Bo's potato rolls away into the dirt.")
}

test "time still waits for the first toss if that's in a later supper" {
  var player = Player.at_seed_7()
  _ = player.call_supper()
  expect player.press("k\x1b[A\r").contains("This once, time waits for your first toss.")
  _ = player.wait(100)
  expect player.screen().gauges().map(gauge => gauge.lit) == [0, 0]
}

test "w chars a potato to order, and cools it on its plate" {
  var player = Player.picky(7)
  _ = player.press("\x1b[A ")
  expect player.press("w".repeat(8)).contains("It has 0 burnt layers")
  expect player.press("w").contains("It has 1 burnt layer")
  expect player.press("w".repeat(7)).contains("It has 2 burnt layers")
  serve(edit player.app.game, :bo)

  (presses, heat, points, said) =
    each((0, "hot", 10, "Heavenly!"), (11, "hot", 10, "Heavenly!"), (12, "not hot", 8, "Bit cold."))
  _ = player.press("w".repeat(presses))
  expect player.screen().friends() == "fluffy, {heat}, crispy, fluffy, crispy"
  screen = player.call_supper()
  expect screen.contains("Points: {points} of 50.") and screen.contains(said)
  expect player.screen().seat_of("Bo").layers.join(" ") == "burnt burnt fluffy fluffy fluffy"
}

test "w cools the palms" {
  var player = Player.at_seed_7()
  _ = player.press("\x1b[A wwwwww")
  serve(edit player.app.game, :bo)
  expect player.app.game.hands.gauge(:left) + player.app.game.hands.gauge(:right) > 0
  expect player.press("ww\x1b[B\x1b[B\r").contains("Ada's potato")
  expect player.screen().gauges().map(gauge => gauge.lit) == [0, 0]
}

test "the pit offers w, and all its other keys" {
  var player = Player.at_seed_7(each(true, false))
  player.app.palette = each(Palette.all)
  (keys, rake) = each(("", "rake"), ("r", "lift the rake"))
  _ = player.press(keys)
  expect player.screen().text(22) == "Arrows move   Space probe   r {rake}   Enter dig   w wait 5 s"
  expect player.screen().text(23) == "c call supper now   p pause and help   q quit"
}

test "both kinds of help mention w, and fit on one page" {
  (is_picky, last_line) = each((false, "your free hand."), (true, "The best score is 50."))
  var player = Player.beginner()
  player.app = App.new(7, each(Palette.all), is_picky)
  expect player.look().contains("Press w to wait: five seconds pass at once.")
  screen = player.screen()
  expect screen.text(0).starts_with("H O T") and screen.text(22).ends_with(last_line)
  expect screen.text(23) == "Space play   q quit"
}
