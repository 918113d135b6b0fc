// What a player does, for the tests to share.
import ./friends { Friend }
import ./heat { degree }
import ./pit { Spot }
import ./supper { Supper }

pub fn pass_ticks(edit game: Supper, ticks: Int) {
  for _ in 0..ticks { game.tick() }
}

// Where the stick starts. With seed 7, Bo's small potato lies above it, and Ada's huge one below.
pub const start = Spot { column: 4, row: 2 }
pub const above_start = Spot { column: 4, row: 1 }
pub const below_start = Spot { column: 4, row: 3 }

pub fn spot_of(game: Supper, friend: Friend) -> Spot {
  :buried(spot) = game.place_of(friend) else panic("it isn't buried")
  spot
}

pub fn step_toward(edit game: Supper, spot: Spot) {
  from = game.stick.spot
  game.act(:move(match (spot.column - from.column).sign() {
    -1 => :left
    1 => :right
    else => if spot.row < from.row { :up } else { :down }
  }))
}

// Moves the stick, at five keys a second.
pub fn go_to(edit game: Supper, spot: Spot) {
  while game.stick.spot != spot and not game.is_over {
    step_toward(edit game, spot)
    pass_ticks(edit game, 4)
  }
}

pub fn dig_up(edit game: Supper, friend: Friend) {
  go_to(edit game, spot_of(game, friend))
  game.act(:dig)
}

// Watches the gauges until the potato is out of the player's hands.
pub fn juggle(edit game: Supper) {
  while game.hands.walk is some(walk) {
    if game.hands.gauge(walk.side) >= 17 { game.act(:toss) }
    if game.hands.gauge(walk.side.other()) >= 5 { game.act(:blow) }
    game.tick()
  }
}

// Digs up this friend's potato, and takes it briskly to their plate.
pub fn serve(edit game: Supper, friend: Friend) {
  dig_up(edit game, friend)
  juggle(edit game)
}

fn start_probing_bos() -> Supper {
  var game = Supper.new(7)
  game.act(:move(:up))
  game.act(:probe)
  game
}

pub fn probe_bos_until(reading: Int) -> Supper {
  var game = start_probing_bos()
  while game.stick.heat < reading * degree { game.tick() }
  game
}

pub fn probe_bos_for(seconds: Int) -> Supper {
  var game = start_probing_bos()
  pass_ticks(edit game, seconds * 20)
  game
}
