// When time runs, on a terminal that keeps up. freezes.tests and drops.tests have one that doesn't.
import ./players { dig_up }
import ./sessions { Player, full_gauge }

// ---- The clock ----

test "the fire goes on without any keys" {
  var player = Player.new(1, :has_tossed)
  _ = player.pass_ticks(20)
  expect player.app.game.ticks == 20
}

test "a tick is a twentieth of a second, however many keys are pressed" {
  var player = Player.new(1, :has_tossed)
  for _ in 0..100 {
    player.session.advance(10ms)
    _ = player.press("r")
  }

  expect player.app.game.ticks == 20
}

// ---- When time stops ----

test "the fire waits while the help is shown, at the start or after p" {
  var player = Player.new(1, :in_help)
  expect player.pass_ticks(5).contains("nobody remembers where") and player.app.game.ticks == 0
  _ = player.press(" ")
  _ = player.pass_ticks(3)
  _ = player.press("p\rc")
  expect player.pass_ticks(5).contains("nobody remembers where") and player.app.game.ticks == 3
  expect player.press("p").contains("Still buried")
}

test "no gauge fills on a screen that's too small to show it" {
  var player = Player.new(1, :has_tossed)
  _ = player.dig_up_adas()
  player.session.resize(each((79, 24), (80, 23)))

  // The view learns its size from layout, which comes after a tick that's due at that same moment.
  var stopped = copy player.app.game
  stopped.tick()
  expect player.pass_ticks(100).contains("needs 80 columns") and player.app.game == stopped
  player.session.resize((80, 24))
  _ = player.look()
  expect player.pass_ticks(10).contains("[■■■")
}

test "time waits for a beginner's first toss" {
  var player = Player.new(1)
  _ = player.dig_up_adas()
  expect player.pass_ticks(70).contains("time waits") and player.app.game.hands.gauge(:right) == 0
  _ = player.press(" ")
  expect not player.pass_ticks(10).contains("time waits") and player.app.game.hands.gauge(:left) > 0
}

test "time waits for a toss only once in a sitting" {
  var player = Player.new(7)
  _ = player.press("\x1b[A\r ")
  expect player.pass_ticks(100).contains("Bo's potato rolls away")
  _ = player.call_supper()
  expect not player.press("k\x1b[A\r").contains("time waits")
  expect player.pass_ticks(100).contains("Bo's potato rolls away into the dirt.")
}

test "time still waits for the first toss if that's in a later supper" {
  var player = Player.new(7)
  _ = player.call_supper()
  expect player.press("k\x1b[A\r").contains("This once, time waits for your first toss.")
  _ = player.pass_ticks(100)
  expect player.screen().gauges().map(gauge => gauge.lit) == [0, 0]
}

// ---- The warning before a drop ----

test "a potato is dropped only after the screen has shown a full gauge for nine ticks" {
  var player = Player.new(1, :has_tossed), warnings = 0
  var screen = player.dig_up_adas()
  while screen.contains("Ada's potato\n") {
    if screen.contains(full_gauge) and screen.contains("OW! TOSS!") { warnings += 1 }
    screen = player.pass_ticks(1)
  }

  expect screen.contains("rolls away into the dirt") and warnings == 9
}

type Ticks = Int where 1 <= it <= 40
type Juggle = hold(Ticks) | toss | blow | wait | pause | shrink | stall
type Juggles = List<Juggle> where it.size <= 8

// A player who knows nothing but the screen. `warnings` counts the latest frames in a row that had
// a full gauge under the potato.
type Watcher { player: Player, warnings: Int = 0 }

// Looks at each frame, and then lets this much time pass.
fn Watcher.watch(edit self, frames: Int, time: Duration = 50ms) {
  for _ in 0..frames {
    screen = @player.screen()
    if screen.gauges().is_empty() { return }
    is_warned = screen.gauge_under_potato() is some(gauge) and gauge.is_full()
    @warnings = if is_warned { @warnings + 1 } else { 0 }
    @player.session.advance(time)
  }

  _ = @player.look()
}

// Digs up Esme's potato, juggles, and then only holds on.
fn watch_walk(juggles: [Juggle]) -> Watcher {
  var watcher = Watcher { player: Player.new(1, :has_tossed) }
  dig_up(edit watcher.player.app.game, :esme)
  _ = watcher.player.look()
  for juggle in juggles {
    match juggle {
      :hold(ticks) => watcher.watch(ticks)
      :toss => _ = watcher.player.press(" ")
      :blow => _ = watcher.player.press("\x1b[A")
      :wait => _ = watcher.player.press("w")
      :stall => watcher.watch(1, 5s)  // As after Ctrl-Z. drops.tests stalls the terminal.
      :pause => {
        _ = watcher.player.press("p")
        _ = watcher.player.pass_ticks(10)
        _ = watcher.player.press("p")
      }
      :shrink => {
        watcher.player.session.resize((80, 20))
        _ = watcher.player.look()
        _ = watcher.player.pass_ticks(10)
        watcher.player.session.resize((80, 24))
      }
    }

    if watcher.player.app.game.hands.walk is none { break }
  }

  watcher.watch(100)
  watcher
}

test "no pause, small screen or stall shortens the warning under either hand" {
  first_hand: List<Juggle> = [:hold(40), :hold(11)]
  second_hand: List<Juggle> = [:hold(1), :toss, :hold(40), :hold(12)]
  var juggles = each(first_hand, second_hand)
  juggles.push(each(Juggle.pause, :shrink, :stall, :blow))
  watcher = watch_walk(juggles)
  expect watcher.player.app.game.place_of(:esme) == :in_dirt and watcher.warnings == 9
}

test "however it's juggled, a potato falls only after nine frames of warning" (juggles: Juggles) {
  set_time_limit(120s)
  watcher = watch_walk(juggles)
  place = watcher.player.app.game.place_of(:esme)
  expect place == :on_plate or (place == :in_dirt and watcher.warnings == 9)
}

test "w never shortens the warning before a drop" {
  watcher = watch_walk([:wait, :hold(each(1, 4, 8)), :wait, :wait])
  expect watcher.player.app.game.place_of(:esme) == :in_dirt and watcher.warnings == 9
}
