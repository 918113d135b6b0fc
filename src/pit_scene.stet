// The fire pit from above: its stones, its patches, and the marks and the stick on top of them.
import ./friends { Friend }
import ./heat { Heat, degrees }
import ./orders { Kind }
import ./patch { Lettering, Patch, initial_cell, mark_cell, patch_size, pit_left, pit_top }
import ./patch_256
import ./patch_shades
import ./patch_true_color
import ./picture { Palette, Picture, medium_shade, mix, muted, night, speckle, white }
import ./pit { Spot, all_spots }
import ./pit_panel
import ./pit_remarks
import ./scenery { draw_heading }
import ./supper { Pose, Supper }

const pit_size = (pit.columns * patch_size, pit.rows * patch_size)
const lump_color = 0x9fd8ff

table corners(pose: Pose) -> (Str, Str) {
  :raised  => ("┌─  ─┐", "└─  ─┘")
  :probing => ("┌─\\/─┐", "└────┘")
  :raking  => ("╔╦╦╦╦╗", "╚╩╩╩╩╝")
}

table lettering(palette: Palette) -> Lettering {
  :true_color => patch_true_color.lettering
  :ansi256    => patch_256.lettering
  :shades     => patch_shades.lettering
}

pub fn draw(edit picture: Picture, game: Supper, palette: Palette, kind: Kind = :ordinary) {
  draw_heading(edit picture, game.pit)
  draw_stones(edit picture, palette)
  for spot in all_spots { draw_patch(edit picture, game, spot, palette, kind) }
  pit_panel.draw(edit picture, game, kind)
  pit_remarks.draw(edit picture, game, kind)
  rake = if game.stick.pose is :raking { "lift the rake" } else { "rake" }
  picture.write_keys(22, [
    ("Arrows", "move"),
    ("Space", "probe"),
    ("r", rake),
    ("Enter", "dig"),
    ("w", "wait 5 s"),
  ])
}

fn draw_stones(edit picture: Picture, palette: Palette) {
  (width, height) = pit_size
  for x in 0..width by 6 {
    for y in [-3, height - 1] {
      draw_stone(edit picture, pit_left + x, pit_top + y, (6, 4), palette)
    }
  }

  for y in 0..height by 5 {
    for x in [-3, width - 2] {
      draw_stone(edit picture, pit_left + x, pit_top + y, (5, 5), palette)
    }
  }
}

fn draw_stone(edit picture: Picture, left: Int, top: Int, size: (Int, Int), palette: Palette) {
  stone = mix(0x585a68, 0x868290, speckle(left, top))
  picture.oval(left, top, size, (_, y, out) => {
    if palette.has_color {
      mix(stone, night, 0.4 * out * out + 0.06 * F64(y))
    } else {
      medium_shade
    }
  })
}

fn draw_patch(edit picture: Picture, game: Supper, spot: Spot, palette: Palette, kind: Kind) {
  patch = Patch.of(game, spot)
  match palette {
    :true_color => patch_true_color.paint(edit picture, patch, game.pit, game.ticks)
    :ansi256 => patch_256.paint(edit picture, patch, game.ticks)
    :shades => patch_shades.paint(edit picture, patch)
  }

  if patch.has_found_potato and game.owner_at(:buried(spot)) is some(owner) {
    draw_reading(edit picture, patch, game.reading_at(spot), lettering(palette))
    if kind is :picky(_) { draw_initial(edit picture, patch, owner, lettering(palette)) }
  } else if patch.is_probed {
    draw_lumps(edit picture, patch, game.lumps_around(spot))
  }

  if patch.has_stick { draw_stick(edit picture, patch, game.stick.pose) }
}

fn draw_reading(edit picture: Picture, patch: Patch, reading: Heat?, letters: Lettering) {
  text = if reading is some(heat) { "{degrees(heat)}°" } else { "?" }
  patch.write(edit picture, mark_cell, text, letters.ink)
}

fn draw_initial(edit picture: Picture, patch: Patch, owner: Friend, letters: Lettering) {
  patch.fill_cell(edit picture, initial_cell, letters.paper)
  patch.write(edit picture, initial_cell, owner.title.first_bytes(1), letters.ink)
}

fn draw_lumps(edit picture: Picture, patch: Patch, lumps: Int) {
  (text, color) = if lumps > 0 { ("{lumps}", lump_color) } else { ("·", muted) }
  patch.write(edit picture, mark_cell, text, color)
}

fn draw_stick(edit picture: Picture, patch: Patch, pose: Pose) {
  (above, below) = corners(pose)
  picture.write(patch.left, patch.top / 2, above, white)
  picture.write(patch.left, (patch.top + patch_size) / 2 - 1, below, white)
}
