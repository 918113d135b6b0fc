// The end of supper: the potatoes are cut open one by one, and then counted.
import ./friends { Friend, friend_count }
import ./orders { Kind, Order, Orders }
import ./picture { Picture, Rgb, alarm, cream, fraction, gold, mix, muted, night, speckle }
import ./potato { Doneness, Layer, Potato, charcoal, heart, layer_count }
import ./scenery { jacket }
import ./supper { Supper }
import ./tally { Tally, best_points, picky_points, picky_score }

const ticks_per_cut = 12
pub const ticks_to_cut_all = ticks_per_cut * friend_count

const setting_width = 16
const potato_top = 6
const potato_size = (14, 18)
const layer_names = ["skin", "outer", "middle", "inner", "heart"]
const best_score = friend_count * layer_count

table Ending | caption: Str  | color: Rgb | dish: Rgb {
  plated     | "on a plate"  | cream      | 0xc8d4e8
  fallen     | "in the dirt" | alarm      | 0x3c4a26
  forgotten  | "in the ash"  | muted      | 0x55525c
}

table word_color(doneness: Doneness) -> Rgb {
  :raw    => 0x9cc48c
  :fluffy => 0xffe9a0
  :burnt  => 0xd0704a
}

table verdict(score: Int) -> Str {
  0       => "Who brought the emergency sandwiches?"
  1..=9   => "Everyone says they weren't that hungry anyway."
  10..=16 => "Nothing that a lot of butter won't hide."
  17..=21 => "A fine supper. Someone gets out a guitar."
  22..=24 => "They'll talk about these potatoes for years."
  else    => "Perfect. The fire itself is proud of you."
}

// `ticks` is the time since supper ended.
pub fn draw(edit picture: Picture, game: Supper, ticks: Int, kind: Kind = :ordinary) {
  tally = Tally.of(game)
  picture.center(40, 0, if game.pit.is_dead() { "THE FIRE IS OUT" } else { "SUPPER TIME" }, gold)
  for seat, friend in tally.everyone() {
    (cut, ending) = (game.potato_of(friend), ending_of(tally, friend))
    draw_setting(edit picture, seat, friend, ending)
    if ticks < (seat + 1) * ticks_per_cut { continue }
    draw_cut_open(edit picture, seat, cut)
    match kind {
      :picky(orders) => draw_judgment(edit picture, seat, game, orders, friend, ending)
      :ordinary => draw_comment(edit picture, seat, comment(cut, ending))
    }
  }

  if ticks < ticks_to_cut_all { return }
  counts = [
    "{tally.on_plates.size} served",
    "{tally.in_dirt.size} dropped",
    "{tally.in_ashes.size} left in the ashes",
  ]

  (scored, score, best) = match kind {
    :picky(orders) => ("Points", picky_score(game, orders), friend_count * best_points)
    :ordinary => ("Fluffy layers served", tally.score(game), best_score)
  }

  picture.center(40, 21, "{counts.join(", ")}. {scored}: {score} of {best}.")
  picture.center(40, 22, verdict(if kind is :ordinary { score } else { score / 2 }), gold)
}

fn ending_of(tally: Tally, friend: Friend) -> Ending {
  if tally.on_plates.has(friend) { return :plated }
  if tally.in_dirt.has(friend) { :fallen } else { :forgotten }
}

// A friend's name, and their whole potato on whatever it lies on.
fn draw_setting(edit picture: Picture, seat: Int, friend: Friend, ending: Ending) {
  left = seat * setting_width
  picture.center(left + 8, 1, friend.title, friend.shirt)
  picture.center(left + 8, 2, ending.caption, ending.color)
  picture.oval(left, potato_top + 13, (setting_width, 7), (x, y, out) => {
    mix(ending.dish, night, 0.5 * if ending is :plated { out * out } else { speckle(x, y) })
  })

  picture.oval(left + 1, potato_top, potato_size, (x, y, out) => {
    mix(jacket, night, 0.4 * out * out + 0.2 * speckle(x, y, seat))
  })
}

fn draw_cut_open(edit picture: Picture, seat: Int, cut: Potato) {
  left = seat * setting_width

  // The cut is a pixel smaller all round, so the jacket stays as its outline.
  picture.oval(left + 2, potato_top + 1, (12, 16), (x, y, out) => {
    depth = heart - (out * F64(layer_count)).to_int_clamped(0, heart)
    flesh_color(cut.layers[depth], speckle(x, y, seat))
  })

  for depth, layer in cut.layers {
    picture.write(left + 2, 13 + depth, layer_names[depth], muted)
    picture.write(left + 9, 13 + depth, "{layer.doneness()}", word_color(layer.doneness()))
  }
}

fn draw_comment(edit picture: Picture, seat: Int, said: Str) {
  picture.center(seat * setting_width + 8, 19, "\"{said}\"")
}

// What a picky friend ordered, what they say, and the points that they give.
fn draw_judgment(
  edit picture: Picture,
  seat: Int,
  game: Supper,
  orders: Orders,
  friend: Friend,
  ending: Ending,
) {
  left = seat * setting_width
  (order, cut) = (orders.order_of(friend), game.potato_of(friend))
  picture.write(left + 2, 18, "order", friend.shirt)
  picture.write(left + 9, 18, order.name, friend.shirt)

  points = picky_points(game, orders, friend)
  earned = points.with_noun("pt", "pts")
  if ending is :plated {
    heat = if game.has_hot_plate(friend) { "hot" } else { "not hot" }
    draw_comment(edit picture, seat, picky_comment(cut, order, points))
    picture.center(left + 8, 20, "{heat}, {earned}", friend.shirt)
  } else {
    draw_comment(edit picture, seat, comment(cut, ending))
    picture.center(left + 8, 20, earned, friend.shirt)
  }
}

// The three kinds also differ in brightness, which is all that a terminal without colors shows.
fn flesh_color(layer: Layer, grain: F64) -> Rgb {
  cooked = fraction(layer.cooking, charcoal)
  match layer.doneness() {
    :raw => mix(0x8fae7e, 0x9cb888, grain)
    :fluffy => mix(mix(0xfffbe6, 0xf4be4c, 1.5 * cooked), 0xf0d890, 0.3 * grain)
    :burnt => mix(0x4a2612, 0x16100e, 3.0 * cooked - 2.3 + 0.3 * grain)
  }
}

fn comment(cut: Potato, ending: Ending) -> Str {
  (raw, burnt) = (cut.count(:raw), cut.count(:burnt))
  match ending {
    :fallen => "Gritty."
    :forgotten => "There it is."
    :plated if raw > 0 and burnt > 0 => "Both? How?"
    :plated if raw >= 3 => "Is it a rock?"
    :plated if raw > 0 => "Crunchy..."
    :plated if burnt >= 3 => "Nice coal."
    :plated if burnt > 0 => "Smoky!"
    :plated => "Heavenly!"
  }
}

// What a picky friend says of a potato on their plate.
fn picky_comment(cut: Potato, order: Order, points: Int) -> Str {
  if points == best_points { return "Heavenly!" }
  if order.layers_as_ordered(cut) == layer_count { return "Bit cold." }
  if cut.count(:raw) > 0 { return "Crunchy..." }
  if order.finds_too_burnt(cut) { "Too burnt!" } else { "Too pale!" }
}
