// A Session runs the view with no terminal.
import ./heat { degrees }
import ./players { go_to, spot_of }

type Player { app: App, session: ui.Session }

fn Player.new() -> Player {
  var player = Player { app: App.new(1, true), session: ui.Session.new((80, 24)) }
  _ = player.look()
  player
}

fn Player.look(edit self) -> Text {
  @session.render((edit provider) => with ui.View = edit provider { show(edit @app) }).text()
}

fn Player.press(edit self, keys: Str) -> Text {
  @session.send_keys(keys)
  @look()
}

fn Player.wait(edit self, ticks: Int) -> Text {
  var screen = Text()
  for _ in 0..ticks {
    @session.advance(tick)
    screen = @look()
  }

  screen
}

test "the arrows move the stick, and stop at the stones" {
  var player = Player.new()
  _ = player.press("\x1b[A".repeat(4) + "\x1b[C\x1b[C\x1b[D\x1b[B")
  expect (player.app.game.stick.spot.column, player.app.game.stick.spot.row) == (5, 1)
}

test "r lowers and lifts the rake" {
  var player = Player.new()
  expect player.press("r").contains("╔╦╦╦╦╗")
  expect not player.press("r").contains("╔╦╦╦╦╗")
}

test "probing a potato tells its heat" {
  var player = Player.new()
  go_to(edit player.app.game, spot_of(player.app.game, :ada))
  _ = player.press(" ")
  screen = player.wait(10)
  expect screen.contains("Thunk!")
  expect screen.contains("Stick {degrees(player.app.game.stick.heat)}°")
}

test "the fire goes on without any keys" {
  var player = Player.new()
  _ = player.wait(20)
  expect player.app.game.ticks == 20
}
