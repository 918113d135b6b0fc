// What several scenes draw alike: a potato's jacket, the embers, and the heading.
import ./picture { Picture, Rgb, fraction, gold, gradient, muted, speckle }
import ./pit { Pit, full_heap }

pub const jacket = 0xa9743f
const ember_colors: [Rgb] = [0x8a1e10, 0xe0481a, 0xff8c26, 0xffd76a]

// The fire's gauge is full at about the most embers that a supper starts with.
const full_fire = 8 * full_heap
const fire_gauge_cells = 24

// How bright an ember is, from 0 to 1. `ticks` changes it a few times a second.
pub fn flicker(x: Int, y: Int, ticks: Int) -> F64 {
  0.6 * speckle(x, y, 1) + 0.4 * speckle(x, y, (ticks + x + 3 * y) / 7)
}

pub fn ember_color(x: Int, y: Int, ticks: Int) -> Rgb {
  gradient(ember_colors, flicker(x, y, ticks))
}

// The game's name, and a gauge of the embers that are left.
pub fn draw_heading(edit picture: Picture, fire: Pit) {
  picture.write(2, 0, "HOT POTATO SUPPER", gold)
  picture.write(31, 0, "Fire", muted)
  lit = (fire.total_embers() * fire_gauge_cells).ceil_div(full_fire)
  for cell in 0..fire_gauge_cells {
    glow = gradient(ember_colors, 0.2 + fraction(cell, fire_gauge_cells))
    (text, color) = if cell < lit { ("■", glow) } else { ("·", muted) }
    picture.write(36 + cell, 0, text, color)
  }
}
