// A player who presses keys and looks at the view, with no terminal, for the tests to share.
import extra/term_ui as ui
import extra/tui { Frame }
import ./app { App }
import ./picture { Palette }
import ./players { go_to, spot_of }
import ./screens { Screen }
import ./supper { tick_length }
import ./view

pub const full_gauge = "[■■■■■■■■■■■■■■■■■■■■]"

pub data Player { app: App, session: ui.Session }

// How far into the sitting a player is. Time waits on a walk for one who has yet to toss.
pub type Stage = in_help | yet_to_toss | has_tossed

pub fn Player.new(
  seed: Int,
  stage: Stage = :yet_to_toss,
  is_picky: Bool = false,
  palette: Palette = :true_color,
) -> Player {
  var player = Player { app: App.new(seed, palette, is_picky), session: ui.Session.new((80, 24)) }
  player.app.has_ever_tossed = stage is :has_tossed
  if stage is not :in_help { _ = player.press(" ") }
  player
}

fn Player.frame(edit self) -> Frame {
  @session.render((edit provider) => with ui.View = edit provider { view.show(edit @app) })
}

pub fn Player.screen(edit self) -> Screen { Screen.of(@frame()) }

// This and the methods below return the text that's on the screen afterward.
pub fn Player.look(edit self) -> Text { @frame().text() }

pub fn Player.press(edit self, keys: Str) -> Text {
  @session.send_keys(keys)
  @look()
}

pub fn Player.pass_ticks(edit self, ticks: Int) -> Text {
  var screen = Text()
  for _ in 0..ticks {
    @session.advance(tick_length)
    screen = @look()
  }

  screen
}

pub fn Player.dig_up_adas(edit self) -> Text {
  go_to(edit @app.game, spot_of(@app.game, :ada))
  @press("\r")
}

// Calls supper, and sits through the count.
pub fn Player.call_supper(edit self) -> Text {
  _ = @press("c")
  @pass_ticks(60)
}
