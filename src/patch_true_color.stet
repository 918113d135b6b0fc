// A patch in true color, where the glow of the ash blends from one patch into the next.
import ./heat { degrees }
import ./patch { Lettering, Patch, cell_of, is_in_middle, mark_row, patch_size, pit_left, pit_top }
import ./picture { Picture, Rgb, fraction, gradient, mix, night, speckle, white }
import ./pit { Column, Pit, Row, Spot }
import ./scenery { ember_color, jacket }

const ash_colors: [Rgb] = [0x2b2a30, 0x3d3132, 0x5a2e26, 0x7e2f1c, 0xa8401a]

// Ash has the last of those colors from this many degrees up.
const reddest_ash = 320

pub const lettering = Lettering { ink: white, paper: mix(jacket, night, 0.3) }

pub fn paint(edit picture: Picture, patch: Patch, fire: Pit, ticks: Int) {
  (left, top) = (patch.left, patch.top)
  patch.fill(edit picture, (x, y) => ash_color(fire, left - pit_left + x, top - pit_top + y))
  if patch.has_found_potato {
    picture.oval(left, top, (patch_size, patch_size), (_, _, out) => mix(jacket, night, 0.45 * out))
  }

  for y in 0..patch_size {
    for x in 0..patch_size {
      if patch.is_ember(x, y) and not is_under_mark(patch, x, y) {
        picture.paint(left + x, top + y, ember_color(left + x, top + y, ticks))
      }
    }
  }
}

// A potato's mark is wider than a number of lumps.
fn is_under_mark(patch: Patch, x: Int, y: Int) -> Bool {
  patch.is_probed and cell_of(x, y).1 == mark_row and (patch.has_found_potato or is_in_middle(x, 2))
}

// Averages the heat over a square as large as a patch around this pixel of the pit, so that the
// glow has no seams.
fn ash_color(fire: Pit, x: Int, y: Int) -> Rgb {
  reach = patch_size / 2
  var total = 0
  for down in 1 - reach..=reach {
    for across in 1 - reach..=reach {
      column: Column = ((x + across) / patch_size).clamp(0, pit.columns - 1)
      row: Row = ((y + down) / patch_size).clamp(0, pit.rows - 1)
      total += degrees(fire.heat_at(Spot { column, row }))
    }
  }

  average = total / (patch_size * patch_size)
  mix(gradient(ash_colors, fraction(average, reddest_ash)), night, 0.22 * speckle(x, y))
}
