// A patch on a terminal of 256 colors. The colors here are all among those, since a blend would be
// rounded to gray or olive.
import ./heat { Heat, degree }
import ./patch {
  Lettering, Patch, ash_cell, cell_of, ember_cell, hot_ash, is_in_middle, mark_cell, mark_row,
}
import ./picture { Picture, Rgb, night, speckle }
import ./scenery { flicker }

// Ash is brighter from this heat up, where it burns a skin.
const burning_ash = 220 * degree

const ember_colors: [Rgb] = [0xffaf00, 0xffd700, 0xffd75f, 0xffff87]
const tan = 0xaf875f

// White would be faint on tan.
pub const lettering = Lettering { ink: night, paper: tan }

// A letter's background blends its cell's two pixels, so those are kept alike under the stick and
// the marks.
pub fn paint(edit picture: Picture, patch: Patch, ticks: Int) {
  (ash, fleck) = ash_colors(patch.heat)
  patch.fill(edit picture, (x, y) => {
    cell = cell_of(x, y)
    is_under_stick = patch.has_stick and cell.1 != mark_row
    is_tip = is_under_stick or not is_in_middle(y, 4)
    if patch.has_found_potato and is_in_middle(x, if is_tip { 2 } else { 4 }) { return tan }
    if is_under_stick or cell == ash_cell { return ash }
    if patch.is_probed and cell == mark_cell { return night }

    is_upper_pixel = y % 2 == 0
    if patch.is_ember(x, y) or (cell == ember_cell and is_upper_pixel and patch.embers > 0) {
      return ember_color(patch.left + x, patch.top + y, ticks)
    }

    if speckle(patch.left + x, patch.top + y) < 0.25 { fleck } else { ash }
  })
}

// The color of most of the ash, and of its flecks.
fn ash_colors(heat: Heat) -> (Rgb, Rgb) {
  if heat >= burning_ash { return (0xd70000, 0xaf0000) }
  if heat >= hot_ash { (0x870000, 0x5f0000) } else { (0x303030, 0x3a3a3a) }
}

fn ember_color(x: Int, y: Int, ticks: Int) -> Rgb {
  last = ember_colors.size - 1
  ember_colors[(flicker(x, y, ticks) * F64(last + 1)).to_int_clamped(0, last)]
}

expect ash_colors(139_999) != ash_colors(140_000)
expect ash_colors(219_999) != ash_colors(220_000)
