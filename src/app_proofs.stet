// Nothing here runs. These are the terms for the claims in app.stet, and the proof that the two
// kinds of supper play alike. The terms are kept apart from the code that they check, so that one
// slip can't change both.
part of app

// The supper as the clock would leave it after this many ticks.
spec fn after_ticks(game: Supper, ticks: Int) -> Supper {
  if ticks <= 0 { game } else { after_tick(after_ticks(game, ticks - 1)) }
}

spec fn is_gauge_full(game: Supper) -> Bool {
  game.hands.walk is some(walk) and walk.is_held() and game.hands.gauge(walk.side) == gauge_cells
}

spec fn drops_nothing(before: Supper, after: Supper) -> Bool {
  every i in 0..friend_count {
    if after.places[i] is :in_dirt { before.places[i] is :in_dirt }
  }
}

pub proof fn kinds_start_alike(seed: Int, palette: Palette) {
  claim App.new(seed, palette, true) == App { ..App.new(seed, palette, false), is_picky: true }
}

// Two sittings that differ only in their kind go on differing only in that, after an action or, if
// `step` is none, a tick. It's an ordinary function only because a claim can't call a method that
// edits, and nothing calls it.
pub fn kinds_play_alike(app: App, step: Action?) -> Bool {
  claim result

  var ordinary = App { ..app, is_picky: false }, picky = App { ..app, is_picky: true }
  if step is some(action) {
    ordinary.act(action)
    picky.act(action)
  } else {
    ordinary.tick()
    picky.tick()
  }

  picky == App { ..ordinary, is_picky: true }
}
