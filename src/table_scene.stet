// The end of supper: the potatoes are cut open one by one, and then counted.
import ./comments { comment, verdict_on }
import ./friends { Friend, friend_count }
import ./orders { Kind, Order }
import ./picture { Picture, Rgb, alarm, cream, fraction, gold, mix, muted, night, speckle }
import ./potato { Doneness, Layer, Potato, charcoal, heart, layer_count }
import ./scenery { jacket }
import ./score { Score, points_from }
import ./supper { Place, Supper }
import ./tally { Tally }

const ticks_per_cut = 12
pub const ticks_to_cut_all = ticks_per_cut * friend_count

const setting_width = 16
const potato_top = 6
const potato_size = (14, 18)
const layer_names = ["skin", "outer", "middle", "inner", "heart"]

table Ending | caption: Str  | color: Rgb | dish: Rgb {
  plated     | "on a plate"  | cream      | 0xc8d4e8
  fallen     | "in the dirt" | alarm      | 0x3c4a26
  forgotten  | "in the ash"  | muted      | 0x55525c
}

table word_color(doneness: Doneness) -> Rgb {
  :raw    => 0x9cc48c
  :fluffy => 0xffe9a0
  :burnt  => 0xd0704a
}

table ending_of(place: Place) -> Ending {
  :on_plate  => :plated
  :in_dirt   => :fallen
  :buried(_) => :forgotten
  :in_hand   => panic("supper never ends in the middle of a walk")
}

table name_of_points(kind: Kind) -> Str {
  :ordinary => "Fluffy layers served"
  :picky(_) => "Points"
}

// `ticks` is the time since supper ended.
pub fn draw(edit picture: Picture, game: Supper, ticks: Int, kind: Kind = :ordinary) {
  tally = Tally.of(game)
  picture.center(40, 0, if game.pit.is_dead() { "THE FIRE IS OUT" } else { "SUPPER TIME" }, gold)
  for seat, friend in tally.everyone() {
    (place, cut) = (game.place_of(friend), game.potato_of(friend))
    draw_setting(edit picture, seat, friend, ending_of(place))
    if ticks < (seat + 1) * ticks_per_cut { continue }

    (order, points) = (kind.order_of(friend), points_from(game, kind, friend))
    draw_cut_open(edit picture, seat, cut)
    draw_comment(edit picture, seat, comment(place, cut, order, points))
    if order is some(wanted) { draw_order(edit picture, seat, game, friend, wanted, points) }
  }

  if ticks < ticks_to_cut_all { return }
  counts = [
    "{tally.on_plates.size} served",
    "{tally.in_dirt.size} dropped",
    "{tally.in_ashes.size} left in the ashes",
  ].join(", ")

  score = Score.of(game, kind)
  picture.center(40, 21, "{counts}. {name_of_points(kind)}: {score.points} of {score.best}.")
  picture.center(40, 22, verdict_on(score), gold)
}

// A friend's name, and their whole potato on whatever it lies on.
fn draw_setting(edit picture: Picture, seat: Int, friend: Friend, ending: Ending) {
  left = seat * setting_width
  picture.center(left + 8, 1, friend.title, friend.shirt)
  picture.center(left + 8, 2, ending.caption, ending.color)
  picture.oval(left, potato_top + 13, (setting_width, 7), (x, y, out) => {
    mix(ending.dish, night, 0.5 * if ending is :plated { out * out } else { speckle(x, y) })
  })

  picture.oval(left + 1, potato_top, potato_size, (x, y, out) => {
    mix(jacket, night, 0.4 * out * out + 0.2 * speckle(x, y, seat))
  })
}

fn draw_cut_open(edit picture: Picture, seat: Int, cut: Potato) {
  left = seat * setting_width

  // The cut is a pixel smaller all round, so the jacket stays as its outline.
  picture.oval(left + 2, potato_top + 1, (12, 16), (x, y, out) => {
    depth = heart - (out * F64(layer_count)).to_int_clamped(0, heart)
    flesh_color(cut.layers[depth], speckle(x, y, seat))
  })

  for depth, layer in cut.layers {
    picture.write(left + 2, 13 + depth, layer_names[depth], muted)
    picture.write(left + 9, 13 + depth, "{layer.doneness()}", word_color(layer.doneness()))
  }
}

fn draw_comment(edit picture: Picture, seat: Int, said: Str) {
  picture.center(seat * setting_width + 8, 19, "\"{said}\"")
}

// What a picky friend ordered, whether it was served hot, and the points that they give.
fn draw_order(
  edit picture: Picture,
  seat: Int,
  game: Supper,
  friend: Friend,
  order: Order,
  points: Int,
) {
  left = seat * setting_width
  picture.write(left + 2, 18, "order", friend.shirt)
  picture.write(left + 9, 18, order.name, friend.shirt)

  heat = match game.place_of(friend) {
    :on_plate => if game.has_hot_plate(friend) { "hot, " } else { "not hot, " }
    else => ""
  }

  picture.center(left + 8, 20, heat + points.with_noun("pt", "pts"), friend.shirt)
}

// Raw, fluffy and burnt also differ in brightness, which is all that a terminal without colors
// shows.
fn flesh_color(layer: Layer, grain: F64) -> Rgb {
  cooked = fraction(layer.cooking, charcoal)
  match layer.doneness() {
    :raw => mix(0x8fae7e, 0x9cb888, grain)
    :fluffy => mix(mix(0xfffbe6, 0xf4be4c, 1.5 * cooked), 0xf0d890, 0.3 * grain)
    :burnt => mix(0x4a2612, 0x16100e, 3.0 * cooked - 2.3 + 0.3 * grain)
  }
}
