// The state of the whole program, around the supper that's being played.
import ./supper { Supper }
import ./table_scene { ticks_to_cut_all }

pub data App { seed: Int, game: Supper, has_color: Bool, ticks_since_supper: Int = 0 }

pub fn App.new(seed: Int, has_color: Bool) -> App {
  App { seed, game: Supper.new(seed), has_color }
}

pub fn App.tick(edit self) {
  if @game.is_over { @ticks_since_supper += 1 } else { @game.tick() }
}

pub fn App.has_counted(self) -> Bool { @ticks_since_supper >= ticks_to_cut_all }

// The next seed follows from this one, so a whole sitting can be played again.
pub fn App.light_another_fire(edit self) { self = App.new(@seed +% 1, @has_color) }
