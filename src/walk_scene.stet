// The walk to a plate: the path along the top, and the player's two hands below it.
import ./friends { Friend }
import ./hands { Hands, Side, Walk, breath_ticks, flight_ticks, gauge_cells }
import ./heat { degrees }
import ./orders { Kind }
import ./picture {
  Picture, Rgb, alarm, cream, fraction, gold, gradient, mix, muted, night, speckle,
}
import ./potato { skin }
import ./scenery { draw_heading, ember_color, jacket }
import ./supper { Supper }

const ground = 12
const hand_top = 30
const potato_size = (12, 8)
const toss_height = 10.0

const face = 0xe8b48c
const palm_colors: [Rgb] = [face, 0xf09a78, 0xf4684c, 0xff2a20]
const gauge_colors: [Rgb] = [0x7fd48a, gold, alarm]

const sitting = [".00.", ".00.", "1111", "1111", "1111"]

const striding = [
  [".00..", ".00.2", "11111", ".11..", ".11..", "1..1."],
  [".00.2", ".00..", "11111", ".11..", ".11..", ".11.."],
]

// The left hand, cupped. 0 is the palm, 1 its shadow and 2 the sleeve.
const cupped_hand = [
  "....................00",
  "...00..............000",
  "...000............0001",
  "...0000.........000001",
  "...000000000000000001.",
  "..000000000000000011..",
  "22000000000000011.....",
  "2221000000001111......",
  "222211111111..........",
  "22222.................",
]

// The column at the middle of each hand.
table middle_of(side: Side) -> Int {
  :left  => 22
  :right => 58
}

pub fn draw(edit picture: Picture, game: Supper, walk: Walk, kind: Kind = :ordinary) {
  friend = game.owner_at(:in_hand) else panic("there's a potato in hand during a walk")
  draw_heading(edit picture, game.pit)
  picture.write(63, 0, "{friend.title}'s potato", friend.shirt)
  if kind is :picky(orders) {
    picture.write(63, 1, "ordered {orders.order_of(friend)}", friend.shirt)
  }

  draw_path(edit picture, game, walk, friend)
  for side in Side.all {
    draw_hand(edit picture, game.hands, walk, side)
    draw_gauge(edit picture, game.hands, walk, side)
  }

  draw_potato(edit picture, walk, degrees(game.potato_of(friend).layers[skin].heat), game.ticks)
  if walk.needs_advice() {
    picture.center(40, 21, "Hold on longer, and blow on the free hand.", gold)
  }

  blow = if game.hands.ticks_to_breath > 0 { "(breathing in)" } else { "blow on the free hand" }
  picture.write_keys(22, [("Space, Left, Right", "toss"), ("Up", blow)])
}

fn path_column(steps: Int) -> Int { 8 + steps * 62 / 100 }

fn draw_path(edit picture: Picture, game: Supper, walk: Walk, owner: Friend) {
  picture.fill(0, ground, (80, 2), (x, y) => mix(0x24402a, night, 0.7 * speckle(x, y)))
  picture.oval(1, ground - 3, (7, 4), (x, y, _) => ember_color(x, y, game.ticks))
  for friend in Friend.all {
    column = path_column(friend.distance) + 5
    shade = if friend == owner { 0.0 } else { 0.7 }
    colors: [Rgb; 2] = [mix(face, night, shade), mix(friend.shirt, night, shade)]
    picture.sprite(column, ground - 5, sitting, colors)
  }

  plate = path_column(owner.distance) + 1
  picture.fill(plate, ground - 1, (4, 1), (_, _) => cream)
  picture.center(plate + 6, 2, owner.title, owner.shirt)
  pose = striding[walk.steps / 3 % 2]
  picture.sprite(path_column(walk.steps) - 1, ground - 6, pose, [face, 0x5a78b8, gold])
}

fn draw_hand(edit picture: Picture, hands: Hands, walk: Walk, side: Side) {
  palm = gradient(palm_colors, fraction(hands.gauge(side), gauge_cells))
  colors: [Rgb; 3] = [palm, mix(palm, night, 0.3), 0x5a78b8]
  left = middle_of(side) - 12 + if side is :right { 2 } else { 0 }
  top = hand_top + if side == walk.side { tremble(walk) } else { 0 }
  picture.sprite(left, top, cupped_hand, colors, is_mirrored: side is :right)

  is_blown_on = side != walk.side and hands.ticks_to_breath > breath_ticks - 8
  if is_blown_on {
    picture.center(middle_of(side), 14, "≈ ≈ pfff ≈ ≈", 0x9fd8ff)
  }
}

fn tremble(walk: Walk) -> Int { walk.ticks_wincing % 2 }

// The gauge is text, so that it reads the same with or without color.
fn draw_gauge(edit picture: Picture, hands: Hands, walk: Walk, side: Side) {
  lit = hands.gauge(side)
  color = gradient(gauge_colors, fraction(lit, gauge_cells))
  bar = "■".repeat(lit) + "·".repeat(gauge_cells - lit)
  picture.center(middle_of(side), 20, "[{bar}]", color)
  if lit == gauge_cells and side == walk.side and walk.is_held() {
    picture.center(40, 20, "OW! TOSS!", alarm)
  }
}

fn draw_potato(edit picture: Picture, walk: Walk, skin_degrees: Int, ticks: Int) {
  to_go = fraction(walk.ticks_to_land, flight_ticks + 1)
  (to, from) = (F64(middle_of(walk.side)), F64(middle_of(walk.side.other())))
  middle = (to + (from - to) * to_go).to_int_clamped(0, 80)
  rise = (4.0 * toss_height * to_go * (1.0 - to_go)).to_int_clamped(0, hand_top)
  top = hand_top - 4 - rise + tremble(walk)
  picture.oval(middle - 6, top, potato_size, (x, y, out) => {
    is_eye = speckle(x, y, 5) < 0.1
    mix(jacket, night, 0.35 * out * out + 0.03 * F64(y) + if is_eye { 0.3 } else { 0.0 })
  })

  // A hotter potato gives off more wisps of steam.
  for wisp in 0..min(skin_degrees / 50, 4) {
    height = (ticks / 3 + 2 * wisp) % 5
    picture.paint(middle - 4 + 2 * wisp + height % 2, top - 2 - height, mix(muted, night, 0.4))
  }
}
