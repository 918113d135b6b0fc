// A patch on a terminal without colors.
import ./heat { Heat }
import ./patch { Lettering, Patch, ash_cell, ember_cell, hot_ash, is_in_middle, mark_row }
import ./picture { Picture, Rgb, light_shade, medium_shade, night, solid_shade, white }

// Here white comes out as bold, and nothing shows behind a letter.
pub const lettering = Lettering { ink: white, paper: night }

pub fn paint(edit picture: Picture, patch: Patch) {
  ash = ash_shade(patch.heat)
  patch.fill(edit picture, (x, y) => {
    if patch.has_found_potato and is_in_middle(x, 4) { return medium_shade }
    if patch.is_ember(x, y) { solid_shade } else { ash }
  })

  patch.fill_cell(edit picture, ash_cell, ash)
  if patch.embers > 0 { patch.fill_cell(edit picture, ember_cell, solid_shade) }

  // A mark gets a clear strip between those two.
  if patch.is_probed {
    for column in ash_cell.0 + 1..ember_cell.0 {
      patch.fill_cell(edit picture, (column, mark_row), night)
    }
  }
}

fn ash_shade(heat: Heat) -> Rgb {
  if heat >= hot_ash { light_shade } else { night }
}

expect ash_shade(139_999) != ash_shade(140_000)
