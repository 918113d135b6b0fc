// The state of the whole program, around the supper that's being played.
import ./supper { Supper }

pub data App { game: Supper, has_color: Bool }

pub fn App.new(seed: Int, has_color: Bool) -> App { App { game: Supper.new(seed), has_color } }
