// The state of the whole program, around the supper that's being played.
import ./orders { Orders }
import ./supper { Action, Supper, ticks_per_second }
import ./table_scene { ticks_to_cut_all }

const ticks_per_wait = 5 * ticks_per_second

pub data App {
  seed: Int,
  game: Supper,
  has_color: Bool,
  // The game isn't told this, so that it plays the same in both kinds of supper.
  is_picky: Bool,
  is_paused: Bool = true,
  has_ever_tossed: Bool = false,
  ticks_since_supper: Int = 0,
}

pub fn App.new(seed: Int, has_color: Bool, is_picky: Bool = false) -> App {
  App { seed, game: Supper.new(seed), has_color, is_picky }
}

pub fn App.orders(self) -> Orders? {
  if @is_picky { Orders.new(@seed) } else { none }
}

pub fn App.act(edit self, action: Action) {
  if action is :toss { @has_ever_tossed = true }
  @game.act(action)
}

// A new player gets time to look at the first potato that they lift.
pub fn App.awaits_first_toss(self) -> Bool { @game.hands.walk is not none and not @has_ever_tossed }

pub fn App.tick(edit self) {
  if @awaits_first_toss() { return }
  if @game.is_over { @ticks_since_supper += 1 } else { @game.tick() }
}

// Lets five seconds of supper pass at once. Filling the gauge under a potato, and the warning that
// follows, are left to the clock, since the player has to see them before a drop.
pub fn App.wait(edit self) {
  if @awaits_first_toss() or @game.hands.must_toss() { return }
  for _ in 0..ticks_per_wait {
    var next = @game
    next.tick()
    if next.hands.must_toss() { return }
    @game = next
  }
}

pub fn App.has_counted(self) -> Bool { @ticks_since_supper >= ticks_to_cut_all }

// The next seed follows from this one, so a whole sitting can be played again.
pub fn App.light_another_fire(edit self) {
  @seed = @seed +% 1
  @relight()
}

// Lights the same fire afresh, as the other kind of supper.
pub fn App.switch_kind(edit self) {
  @is_picky = not @is_picky
  @relight()
}

fn App.relight(edit self) {
  @game = Supper.new(@seed)
  @ticks_since_supper = 0
}

// Takes an action, or lets a tick pass, in both kinds of supper. This is here for its claim: two
// sittings that differ only in their kind go on differing only in that.
pub fn kinds_play_alike(app: App, step: Action?) -> Bool {
  claim result

  var ordinary = App { ..app, is_picky: false }, picky = App { ..app, is_picky: true }
  if step is some(action) {
    ordinary.act(action)
    picky.act(action)
  } else {
    ordinary.tick()
    picky.tick()
  }

  picky == App { ..ordinary, is_picky: true }
}

pub proof fn kinds_start_alike(seed: Int, has_color: Bool) {
  claim App.new(seed, has_color, true) == App { ..App.new(seed, has_color, false), is_picky: true }
}
