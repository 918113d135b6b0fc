// A screenful of pixels, two to a terminal cell, with text on top.
import extra/tui { Color, Frame, Style }

pub const screen_columns = 80
pub const screen_rows = 24
const pixel_rows = screen_rows * 2

pub fn fits(size: (Int, Int)) -> Bool { size.0 >= screen_columns and size.1 >= screen_rows }

// What the terminal can show. With fewer than 256 colors, pictures are drawn in shades.
pub table Palette | has_color: Bool {
  shades          | false
  ansi256         | true
  true_color      | true
}

// A color, as 0xRRGGBB.
pub type Rgb = Int where 0 <= it <= 0xffffff

pub const night = 0x0c0d18
pub const white = 0xffffff
pub const cream = 0xf4e9d0
pub const muted = 0x9a94a0
pub const gold = 0xffc24b
pub const alarm = 0xff5a48

// Stand-ins for pixels, from dark to bright, on a terminal that has too few colors.
const shades = [" ", " ", "░", "░", "▒", "▒", "▓", "█"]

// Grays that come out there as ░, ▒ and █, for a scene that chooses its own shades.
pub const light_shade = 0x606060
pub const medium_shade = 0xa0a0a0
pub const solid_shade = 0xffffff

// Returns `from` at an amount of 0 or less, and `to` at 1 or more.
pub fn mix(from: Rgb, to: Rgb, amount: F64) -> Rgb {
  share = (amount * 256.0).to_int_clamped(0, 256)
  var mixed = 0
  for shift in [16, 8, 0] {
    channel = (((from >> shift) & 255) * (256 - share) + ((to >> shift) & 255) * share) / 256
    mixed = mixed * 256 + channel
  }

  mixed
}

// Blends evenly through the stops as the amount goes from 0 to 1.
pub fn gradient(stops: [Rgb], amount: F64) -> Rgb {
  require stops.size >= 2

  position = amount * F64(stops.size - 1)
  at = position.to_int_clamped(0, stops.size - 2)
  mix(stops[at], stops[at + 1], position - F64(at))
}

// A number from 0 to 1 that looks random, but is always the same for these arguments.
pub fn speckle(x: Int, y: Int, salt: Int = 0) -> F64 {
  var hash = (x *% 73_856_093) ^ (y *% 19_349_663) ^ (salt *% 83_492_791)
  for _ in 0..2 { hash = (hash ^ (hash >> 15)) *% 2_246_822_519 }
  F64((hash >> 20) & 1023) / 1024.0
}

pub fn fraction(part: Int, whole: Int) -> F64 { F64(part) / F64(whole) }

type Letter { char: Char, color: Rgb }
pub type Picture { pixels: List<Rgb>, letters: List<Letter?> }

pub fn Picture.new() -> Picture {
  Picture {
    pixels: List.filled(screen_columns * pixel_rows, night),
    letters: List.filled(screen_columns * screen_rows, none),
  }
}

// Like all the drawing methods, this leaves out what falls off the screen.
pub fn Picture.paint(edit self, x: Int, y: Int, color: Rgb) {
  if 0 <= x < screen_columns and 0 <= y < pixel_rows { @pixels[y * screen_columns + x] = color }
}

pub fn Picture.fill(edit self, left: Int, top: Int, size: (Int, Int), color: fn(Int, Int) -> Rgb) {
  for y in 0..size.1 {
    for x in 0..size.0 { @paint(left + x, top + y, color(x, y)) }
  }
}

// Fills the oval that fits this box. `color` also gets how far out the pixel is, from 0 to 1.
pub fn Picture.oval(
  edit self,
  left: Int,
  top: Int,
  size: (Int, Int),
  color: fn(Int, Int, F64) -> Rgb,
) {
  (width, height) = size
  for y in 0..height {
    for x in 0..width {
      out = fraction(2 * x + 1 - width, width).hypot(fraction(2 * y + 1 - height, height))
      if out < 1.0 { @paint(left + x, top + y, color(x, y, out)) }
    }
  }
}

// Each digit in `art` is a pixel of that color in `colors`. Anything else is transparent.
pub fn Picture.sprite(
  edit self,
  left: Int,
  top: Int,
  art: [Str],
  colors: [Rgb],
  is_mirrored: Bool = false,
) {
  for y, line in art {
    for at, byte in line.bytes {
      x = if is_mirrored { line.size - 1 - at } else { at }
      if byte.is_digit() { @paint(left + x, top + y, colors[byte - '0']) }
    }
  }
}

pub fn Picture.write(edit self, column: Int, row: Int, text: Str, color: Rgb = cream) {
  for offset, char in text.char_list() {
    if 0 <= column + offset < screen_columns and 0 <= row < screen_rows {
      @letters[row * screen_columns + column + offset] = Letter { char, color }
    }
  }
}

pub fn Picture.center(edit self, middle: Int, row: Int, text: Str, color: Rgb = cream) {
  @write(middle - text.char_count() / 2, row, text, color)
}

// Writes a line of keys, each with what it does.
pub fn Picture.write_keys(edit self, row: Int, keys: [(Str, Str)]) {
  var column = 2
  for (key, use) in keys {
    @write(column, row, key, gold)
    column += key.char_count() + 1
    @write(column, row, use, muted)
    column += use.char_count() + 3
  }
}

// Draws the picture in the middle of the frame.
pub fn Picture.draw(self, edit frame: Frame, palette: Palette) {
  left = (frame.columns - screen_columns) / 2
  top = (frame.rows - screen_rows) / 2
  for row in 0..screen_rows {
    for column in 0..screen_columns {
      (text, style) = @cell(column, row, palette)
      frame.put(left + column, top + row, text, style)
    }
  }
}

fn Picture.cell(self, column: Int, row: Int, palette: Palette) -> (Text, Style) {
  upper = @pixels[2 * row * screen_columns + column]
  lower = @pixels[(2 * row + 1) * screen_columns + column]
  match @letters[row * screen_columns + column] {
    some(letter) if palette.has_color => {
      ("{letter.char}", colored(letter.color, mix(upper, lower, 0.5)))
    }
    some(letter) => ("{letter.char}", Style { bold: letter.color != muted })
    none if palette.has_color => (if upper == lower { " " } else { "▀" }, colored(upper, lower))
    // A blend would put a third shade where two meet, such as raw flesh between fluffy and burnt.
    none => (shades[max(brightness(upper), brightness(lower)) * shades.size / 256], Style {})
  }
}

fn colored(ink: Rgb, paper: Rgb) -> Style {
  Style { color: to_color(ink), background: to_color(paper) }
}

fn to_color(color: Rgb) -> Color { :rgb(u8(color >> 16), u8.wrap(color >> 8), u8.wrap(color)) }

fn brightness(color: Rgb) -> Int {
  (3 * (color >> 16) + 6 * ((color >> 8) & 255) + (color & 255)) / 10
}
