// The fire pit from above, with the stick's thermometer and the friends beside it.
import ./heat { Heat, degree, degrees }
import ./orders { Orders }
import ./picture {
  Palette, Picture, Rgb, alarm, cream, fraction, gold, gradient, light_shade, medium_shade, mix,
  muted, night, solid_shade, speckle,
}
import ./pit { Column, Pit, Row, Spot, all_spots, full_heap }
import ./pit_panel
import ./pit_remarks
import ./scenery { draw_heading, ember_color, flicker, jacket }
import ./supper { Pose, Supper }

// A patch is a square of this many pixels, which is as many columns and half as many rows.
const patch_size = 6
const pit_left = 4
const pit_top = 6
const pit_size = (pit.columns * patch_size, pit.rows * patch_size)

const ash_colors: [Rgb] = [0x2b2a30, 0x3d3132, 0x5a2e26, 0x7e2f1c, 0xa8401a]
const lump_color = 0x9fd8ff

// With 256 colors or none, ash looks hot from this heat up. With 256, it's brighter where it burns.
const hot_ash = 140 * degree
const burning_ash = 220 * degree

// These are all among a terminal's 256 colors. A blend would be rounded to gray or olive.
const plain_ember_colors: [Rgb] = [0xffaf00, 0xffd700, 0xffd75f, 0xffff87]
const plain_jacket = 0xaf875f

// The color of most of the ash, and of its flecks.
fn plain_ash_colors(heat: Heat) -> (Rgb, Rgb) {
  if heat >= burning_ash { return (0xd70000, 0xaf0000) }
  if heat >= hot_ash { (0x870000, 0x5f0000) } else { (0x303030, 0x3a3a3a) }
}

table corners(pose: Pose) -> (Str, Str) {
  :raised  => ("┌─  ─┐", "└─  ─┘")
  :probing => ("┌─\\/─┐", "└────┘")
  :raking  => ("╔╦╦╦╦╗", "╚╩╩╩╩╝")
}

pub fn draw(edit picture: Picture, game: Supper, palette: Palette, picky: Orders? = none) {
  draw_heading(edit picture, game.pit)
  draw_stones(edit picture, palette)
  for spot in all_spots {
    match palette {
      :true_color => color_patch(edit picture, game, spot)
      :ansi256 => plain_patch(edit picture, game, spot)
      :shades => shade_patch(edit picture, game, spot)
    }

    if game.is_probed(spot) {
      draw_mark(edit picture, game, spot, palette)
      if picky is not none { draw_initial(edit picture, game, spot, palette) }
    }
  }

  (left, top) = corner_of(game.stick.spot)
  (above, below) = corners(game.stick.pose)
  picture.write(left, top / 2, above, 0xffffff)
  picture.write(left, top / 2 + 2, below, 0xffffff)

  pit_panel.draw(edit picture, game, picky)
  pit_remarks.draw(edit picture, game, picky)
  rake = if game.stick.pose is :raking { "lift the rake" } else { "rake" }
  picture.write_keys(22, [
    ("Arrows", "move"),
    ("Space", "probe"),
    ("r", rake),
    ("Enter", "dig"),
    ("w", "wait 5 s"),
  ])
}

fn plain_ember_color(x: Int, y: Int, ticks: Int) -> Rgb {
  last = plain_ember_colors.size - 1
  plain_ember_colors[(flicker(x, y, ticks) * F64(last + 1)).to_int_clamped(0, last)]
}

fn corner_of(spot: Spot) -> (Int, Int) {
  (pit_left + spot.column * patch_size, pit_top + spot.row * patch_size)
}

fn draw_stones(edit picture: Picture, palette: Palette) {
  (width, height) = pit_size
  for x in 0..width by 6 {
    for y in [-3, height - 1] {
      draw_stone(edit picture, pit_left + x, pit_top + y, (6, 4), palette)
    }
  }

  for y in 0..height by 5 {
    for x in [-3, width - 2] {
      draw_stone(edit picture, pit_left + x, pit_top + y, (5, 5), palette)
    }
  }
}

fn draw_stone(edit picture: Picture, left: Int, top: Int, size: (Int, Int), palette: Palette) {
  stone = mix(0x585a68, 0x868290, speckle(left, top))
  picture.oval(left, top, size, (_, y, out) => {
    if palette.has_color {
      mix(stone, night, 0.4 * out * out + 0.06 * F64(y))
    } else {
      medium_shade
    }
  })
}

// Averages the heat over a patch's width around the pixel, so that the glow has no seams.
fn ash_color(fire: Pit, x: Int, y: Int) -> Rgb {
  var total = 0
  for down in -2..=3 {
    for across in -2..=3 {
      column: Column = ((x + across) / patch_size).clamp(0, pit.columns - 1)
      row: Row = ((y + down) / patch_size).clamp(0, pit.rows - 1)
      total += degrees(fire.heat_at(Spot { column, row }))
    }
  }

  mix(gradient(ash_colors, fraction(total / 36, 320)), night, 0.22 * speckle(x, y))
}

fn has_found_potato(game: Supper, spot: Spot) -> Bool {
  game.is_probed(spot) and game.owner_at(:buried(spot)) is not none
}

// Whether this pixel of a patch is an ember. A heap grows outward from the middle of its patch, and
// any embers at all light a pixel.
fn is_ember(fire: Pit, spot: Spot, x: Int, y: Int) -> Bool {
  (left, top) = corner_of(spot)
  from_middle = fraction((2 * x - 5).abs() + (2 * y - 5).abs(), 10)
  rank = if (x, y) == (2, 1) { 0.0 } else { speckle(left + x, top + y, 2) + 0.3 * from_middle }
  rank < fraction(fire.embers_at(spot), full_heap)
}

fn color_patch(edit picture: Picture, game: Supper, spot: Spot) {
  (left, top) = corner_of(spot)
  picture.fill(left, top, (patch_size, patch_size), (x, y) => {
    ash_color(game.pit, left - pit_left + x, top - pit_top + y)
  })

  is_found = has_found_potato(game, spot)
  if is_found {
    picture.oval(left, top, (6, 6), (_, _, out) => mix(jacket, night, 0.45 * out))
  }

  for y in 0..patch_size {
    for x in 0..patch_size {
      is_under_text = game.is_probed(spot) and y / 2 == 1 and (is_found or 2 <= x <= 3)
      if is_ember(game.pit, spot, x, y) and not is_under_text {
        picture.paint(left + x, top + y, ember_color(left + x, top + y, game.ticks))
      }
    }
  }
}

// Draws a patch for a terminal with 256 colors. A letter's background blends its cell's two pixels,
// so those are kept alike under the stick and the marks.
fn plain_patch(edit picture: Picture, game: Supper, spot: Spot) {
  (left, top) = corner_of(spot)
  (ash, fleck) = plain_ash_colors(game.pit.heat_at(spot))
  is_found = has_found_potato(game, spot)
  picture.fill(left, top, (patch_size, patch_size), (x, y) => {
    is_under_stick = spot == game.stick.spot and y / 2 != 1
    is_tip = is_under_stick or y is 0 | 5
    if is_found and (2 <= x <= 3 or (1 <= x <= 4 and not is_tip)) { return plain_jacket }
    if is_under_stick { return ash }
    if game.is_probed(spot) and (x, y / 2) == (3, 1) { return night }

    // As without colors, one end of the middle row always shows the ash, and the other any embers.
    if (x, y / 2) == (0, 1) { return ash }
    if is_ember(game.pit, spot, x, y) or ((x, y) == (5, 2) and game.pit.embers_at(spot) > 0) {
      return plain_ember_color(left + x, top + y, game.ticks)
    }

    if speckle(left + x, top + y) < 0.25 { fleck } else { ash }
  })
}

// Draws a patch for a terminal without colors.
fn shade_patch(edit picture: Picture, game: Supper, spot: Spot) {
  (left, top) = corner_of(spot)
  ash = ash_shade(game.pit.heat_at(spot))
  picture.fill(left, top, (patch_size, patch_size), (x, y) => {
    if has_found_potato(game, spot) and 1 <= x <= 4 { return medium_shade }
    if is_ember(game.pit, spot, x, y) { solid_shade } else { ash }
  })

  // Neither the stick nor a mark covers the two ends of the middle row. So one always shows the
  // ash, and the other any embers. A mark gets a clear strip between them.
  picture.fill(left, top + 2, (1, 2), (_, _) => ash)
  if game.pit.embers_at(spot) > 0 {
    picture.fill(left + 5, top + 2, (1, 2), (_, _) => solid_shade)
  }

  if game.is_probed(spot) { picture.fill(left + 1, top + 2, (4, 2), (_, _) => night) }
}

fn ash_shade(heat: Heat) -> Rgb {
  if heat >= hot_ash { light_shade } else { night }
}

// White would be faint on the plain jacket.
fn potato_ink(palette: Palette) -> Rgb {
  if palette is :ansi256 { night } else { 0xffffff }
}

fn draw_mark(edit picture: Picture, game: Supper, spot: Spot, palette: Palette) {
  (left, top) = corner_of(spot)
  lumps = game.lumps_around(spot)
  (text, color) = if has_found_potato(game, spot) {
    reading = if game.reading_at(spot) is some(last) { "{degrees(last)}°" } else { "?" }
    (reading, potato_ink(palette))
  } else if lumps > 0 {
    ("{lumps}", lump_color)
  } else {
    ("·", muted)
  }

  picture.center(left + 3, top / 2 + 1, text, color)
}

// It's above the mark, and beside the pixel that any embers light.
fn draw_initial(edit picture: Picture, game: Supper, spot: Spot, palette: Palette) {
  owner = game.owner_at(:buried(spot)) else return
  (left, top) = corner_of(spot)
  paper = if palette is :ansi256 { plain_jacket } else { mix(jacket, night, 0.3) }
  picture.fill(left + 3, top, (1, 2), (_, _) => paper)
  picture.write(left + 3, top / 2, owner.title.first_bytes(1), potato_ink(palette))
}
