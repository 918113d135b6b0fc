// When time may run. It passes in two ways: the clock ticks twenty times a second, and w passes
// five seconds at once. These are all the things that hold either back.
//
//   While                             The clock                w              Decided by
//   the terminal is too small         stops                    does nothing   mode, may_wait
//   the help is shown                 stops                    does nothing   mode
//   the terminal is frozen            stops                    does nothing   may_tick, may_wait
//   a frame is briefly blocked        stops                    works          may_tick
//   the sitting's first toss is due   stops                    does nothing   App
//   a gauge is about to fill          runs                     stops short    App
//   a held potato's gauge is full     puts off just the drop   does nothing   may_tick, App
//   the potatoes are being cut        paces the cutting        does nothing   App
//   the count is over                 stops                    does nothing   mode
//
// App.tick and App.wait keep the rules that don't depend on the terminal, where they're proved.
import extra/term_ui as ui
import ./app { App }
import ./display
import ./picture
import ./supper { tick_length }

// Time runs only while playing. On a screen that's too small, a gauge could fill out of sight.
pub type Mode = too_small | in_help | counted | playing

pub fn mode(app: App, size: (Int, Int)) -> Mode {
  if not picture.fits(size) { return :too_small }
  if app.is_paused { return :in_help }
  if app.has_counted() { :counted } else { :playing }
}

// The view calls this in each pass while playing.
pub fn run_clock(edit app: App) {
  if ui.every("tick", tick_length) and may_tick(app) { app.tick() }

  // A drop that waits for the terminal's answer comes with it, and not a whole tick later.
  ui.on_event(event => {
    if event is :answer(..) and app.game.hands.is_about_to_drop() and may_tick(app) { app.tick() }
    false
  })
}

fn may_tick(app: App) -> Bool {
  if display.is_frozen() or display.is_frame_blocked() { return false }
  not app.game.hands.is_about_to_drop() or display.has_warned()
}

// A press of w goes by how things stood when it was made, which can be well before it's read.
pub fn may_wait() -> Bool {
  not display.were_keys_pressed_in_freeze() and not display.were_keys_pressed_on_small_screen()
}

// The view calls this before each frame, since only a full gauge that's in sight is a warning.
pub fn note_gauge(app: App, size: (Int, Int)) {
  display.note_gauge(match mode(app, size) {
    _ if not app.game.hands.must_toss() => :not_full
    :too_small | :in_help => :hidden
    :playing | :counted => :shown
  })
}
