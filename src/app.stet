// The state of the whole program, around the supper that's being played.
import ./friends { friend_count }
import ./hands { gauge_cells }
import ./orders { Kind, Orders }
import ./picture { Palette }
import ./supper { Action, Supper, ticks_per_second }
import ./table_scene { ticks_to_cut_all }

const ticks_per_wait = 5 * ticks_per_second

pub data App {
  seed: Int,
  game: Supper,
  palette: Palette,
  // The game isn't told this, so that it plays the same in both kinds of supper.
  is_picky: Bool,
  is_paused: Bool = true,
  has_ever_tossed: Bool = false,
  ticks_since_supper: Int = 0,
}

pub fn App.new(seed: Int, palette: Palette, is_picky: Bool = false) -> App {
  App { seed, game: Supper.new(seed), palette, is_picky }
}

pub fn App.kind(self) -> Kind {
  if @is_picky { :picky(Orders.new(@seed)) } else { :ordinary }
}

pub fn App.act(edit self, action: Action) {
  if action is :toss { @has_ever_tossed = true }
  @game.act(action)
}

// A new player gets time to look at the first potato that they lift.
pub fn App.awaits_first_toss(self) -> Bool { @game.hands.walk is not none and not @has_ever_tossed }

pub fn App.tick(edit self) {
  // The clock takes the same step that a wait repeats.
  claim @game == if (old self).awaits_first_toss() { old @game } else { after_tick(old @game) }

  // So the view can put off a drop, by putting off just this tick.
  claim (old @game).hands.is_about_to_drop() or every i in 0..friend_count {
    if @game.places[i] is :in_dirt { (old @game).places[i] is :in_dirt }
  }

  if @awaits_first_toss() { return }
  if @game.is_over { @ticks_since_supper += 1 } else { @game.tick() }
}

fn after_tick(take game: Supper) -> Supper {
  game.tick()
  game
}

// The supper as the clock would leave it after this many ticks.
spec fn after_ticks(game: Supper, ticks: Int) -> Supper {
  if ticks <= 0 { game } else { after_tick(after_ticks(game, ticks - 1)) }
}

spec fn is_gauge_full(game: Supper) -> Bool {
  game.hands.walk is some(walk) and walk.is_held() and game.hands.gauge(walk.side) == gauge_cells
}

// Lets five seconds of supper pass at once. Filling the gauge under a potato, and the warning that
// follows, are left to the clock, since the player has to see them before a drop.
pub fn App.wait(edit self) {
  // Only the supper changes, so the cutting isn't hurried.
  claim self == App { ..old self, game: @game }
  claim if old @game.is_over or (old self).awaits_first_toss() { self == old self }

  // It does what a hundred ticks of the clock do, and stops short only for a full gauge.
  claim if old @game.hands.walk is none { @game == after_ticks(old @game, 100) }
  claim (old self).awaits_first_toss() or is_gauge_full(old @game) or any ticks in 0..=100 {
    @game == after_ticks(old @game, ticks) and (ticks == 100 or is_gauge_full(after_tick(@game)))
  }

  // It never drops a potato, or uses up any of the warning before a drop.
  claim every i in 0..friend_count {
    if @game.places[i] is :in_dirt { (old @game).places[i] is :in_dirt }
  }

  claim if is_gauge_full(old @game) or is_gauge_full(@game) { self == old self }

  if @awaits_first_toss() or @game.hands.must_toss() { return }
  for ticks in 0..ticks_per_wait {
    invariant @game == after_ticks(old @game, ticks)
    invariant if old @game.hands.walk is none { @game.hands.walk is none }

    next = after_tick(@game)
    if next.hands.must_toss() { return }
    @game = next
  }
}

pub fn App.has_counted(self) -> Bool { @ticks_since_supper >= ticks_to_cut_all }

// The next seed follows from this one, so a whole sitting can be played again.
pub fn App.light_another_fire(edit self) {
  @seed = @seed +% 1
  @relight()
}

// Lights the same fire afresh, as the other kind of supper.
pub fn App.switch_kind(edit self) {
  @is_picky = not @is_picky
  @relight()
}

fn App.relight(edit self) {
  @game = Supper.new(@seed)
  @ticks_since_supper = 0
}

// Takes an action, or lets a tick pass, in both kinds of supper. This is here for its claim: two
// sittings that differ only in their kind go on differing only in that.
pub fn kinds_play_alike(app: App, step: Action?) -> Bool {
  claim result

  var ordinary = App { ..app, is_picky: false }, picky = App { ..app, is_picky: true }
  if step is some(action) {
    ordinary.act(action)
    picky.act(action)
  } else {
    ordinary.tick()
    picky.tick()
  }

  picky == App { ..ordinary, is_picky: true }
}

pub proof fn kinds_start_alike(seed: Int, palette: Palette) {
  claim App.new(seed, palette, true) == App { ..App.new(seed, palette, false), is_picky: true }
}
