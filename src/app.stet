// The state of the whole program, around the supper that's being played. app_proofs.stet has
// the terms that the claims here use.
part app_proofs

import ./friends { friend_count }
import ./hands { gauge_cells }
import ./orders { Kind, Orders }
import ./picture { Palette }
import ./supper { Action, Supper, ticks_per_second }
import ./table_scene { ticks_to_cut_all }

const ticks_per_wait = 5 * ticks_per_second

pub data App {
  seed: Int,
  game: Supper,
  palette: Palette,
  // The game isn't told this, so that it plays the same in both kinds of supper.
  is_picky: Bool,
  is_paused: Bool = true,
  has_ever_tossed: Bool = false,
  ticks_since_supper: Int = 0,
}

pub fn App.new(seed: Int, palette: Palette, is_picky: Bool = false) -> App {
  App { seed, game: Supper.new(seed), palette, is_picky }
}

pub fn App.kind(self) -> Kind {
  if @is_picky { :picky(Orders.new(@seed)) } else { :ordinary }
}

pub fn App.act(edit self, action: Action) {
  if action is :toss { @has_ever_tossed = true }
  @game.act(action)
}

// A new player gets time to look at the first potato that they lift.
pub fn App.awaits_first_toss(self) -> Bool { @game.hands.walk is not none and not @has_ever_tossed }

pub fn App.tick(edit self) {
  // The clock takes the same step that a wait repeats.
  claim @game == if (old self).awaits_first_toss() { old @game } else { after_tick(old @game) }

  // So the clock can put off a drop, by putting off just this tick.
  claim (old @game).hands.is_about_to_drop() or drops_nothing(old @game, @game)

  if @awaits_first_toss() { return }
  if @game.is_over { @ticks_since_supper += 1 } else { @game.tick() }
}

// Lets five seconds of supper pass at once. Filling the gauge under a potato, and the warning that
// follows, are left to the clock, since the player has to see them before a drop.
pub fn App.wait(edit self) {
  // Only the supper changes, so the cutting isn't hurried.
  claim self == App { ..old self, game: @game }
  claim if old @game.is_over or (old self).awaits_first_toss() { self == old self }

  // It does what five seconds of the clock do, and stops short only for a full gauge. These say
  // 100, and not ticks_per_wait, so that a slip in that constant would make them false.
  claim if old @game.hands.walk is none { @game == after_ticks(old @game, 100) }
  claim (old self).awaits_first_toss() or is_gauge_full(old @game) or any ticks in 0..=100 {
    @game == after_ticks(old @game, ticks) and (ticks == 100 or is_gauge_full(after_tick(@game)))
  }

  // It never drops a potato, or uses up any of the warning before a drop.
  claim drops_nothing(old @game, @game)
  claim if is_gauge_full(old @game) or is_gauge_full(@game) { self == old self }

  if @awaits_first_toss() or @game.hands.must_toss() { return }
  for ticks in 0..ticks_per_wait {
    invariant @game == after_ticks(old @game, ticks)
    invariant if old @game.hands.walk is none { @game.hands.walk is none }

    next = after_tick(@game)
    if next.hands.must_toss() { return }
    @game = next
  }
}

fn after_tick(take game: Supper) -> Supper {
  game.tick()
  game
}

pub fn App.has_counted(self) -> Bool { @ticks_since_supper >= ticks_to_cut_all }

// The next seed follows from this one, so a whole sitting can be played again.
pub fn App.light_another_fire(edit self) {
  @seed = @seed +% 1
  @relight()
}

// Lights the same fire afresh, as the other kind of supper.
pub fn App.switch_kind(edit self) {
  @is_picky = not @is_picky
  @relight()
}

fn App.relight(edit self) {
  @game = Supper.new(@seed)
  @ticks_since_supper = 0
}
