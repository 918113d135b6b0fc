// Reads a drawn frame back as a player sees it, for the tests to share.
import colors
import extra/tui { Color, Display, Frame, Modes, Pane, Style }
import ./picture { Palette, Picture, Rgb, night }
import ./pit { Spot }

data Cell { char: Char, style: Style }
pub type Screen { rows: List<List<Cell>> }

pub fn Screen.of(frame: Frame) -> Screen {
  var rows = List<List<Cell>>()
  for runs in frame.runs() {
    var row =
      runs.flat_map(run => run.text.char_list().map(char => Cell { char, style: run.style }))
    row.grow_to(frame.columns, Cell { char: ' ', style: Style {} })
    rows.push(row)
  }

  Screen { rows }
}

// What a terminal of 80 by 24 shows of a scene.
pub fn Screen.showing(palette: Palette, scene: fn(edit Picture)) -> Screen {
  var picture = Picture.new(), frame = Frame.new((80, 24))
  scene(edit picture)
  picture.draw(edit frame, palette)
  Screen.of(frame)
}

// The same on a terminal of 256 colors, which is sent the nearest to each color that's drawn.
pub fn Screen.showing_in_256(scene: fn(edit Picture)) -> Screen {
  var picture = Picture.new(), frame = Frame.new((80, 24))
  scene(edit picture)
  picture.draw(edit frame, :ansi256)
  var display = Display.new(Modes { palette: :ansi256 }), pane = Pane.new(80, 24, 0)
  _ = pane.push(display.draw(frame))
  Screen.of(pane.frame(0))
}

// The text in some columns of a row, without the pixels and spaces at its ends.
pub fn Screen.text(self, row: Int, left: Int = 0, width: Int = 80) -> Text {
  var text = ""
  for cell in @rows[row][left..left + width] {
    text.push_char(if cell.char is '▀' | '░' | '▒' | '▓' | '█' { ' ' } else { cell.char })
  }

  "{text.trim()}"
}

pub fn Screen.char(self, column: Int, row: Int) -> Char { @rows[row][column].char }

// There are two pixels to a cell, so `y` goes up to 47.
pub fn Screen.pixel(self, x: Int, y: Int) -> Rgb {
  cell = @rows[y / 2][x]
  to_rgb(if cell.char == '▀' and y % 2 == 0 { cell.style.color } else { cell.style.background })
}

fn to_rgb(color: Color) -> Rgb {
  match color {
    :rgb(red, green, blue) => (Int(red) * 256 + Int(green)) * 256 + Int(blue)
    :numbered(n) if n >= 232 => (8 + 10 * (Int(n) - 232)) * 0x010101
    :numbered(n) if n >= 16 => {
      (levels, at) = ([0, 0x5f, 0x87, 0xaf, 0xd7, 0xff], Int(n) - 16)
      (levels[at / 36] * 256 + levels[at / 6 % 6]) * 256 + levels[at % 6]
    }
    else => night
  }
}

pub fn channels(color: Rgb) -> (Int, Int, Int) { (color >> 16, (color >> 8) & 255, color & 255) }

// How well a letter stands out from its background, from 1 to 21, as WCAG measures it.
fn Screen.contrast(self, column: Int, row: Int) -> F64 {
  style = @rows[row][column].style
  (ink, paper) = (luminance(to_rgb(style.color)) + 0.05, luminance(to_rgb(style.background)) + 0.05)
  if ink > paper { ink / paper } else { paper / ink }
}

fn luminance(color: Rgb) -> F64 {
  (red, green, blue) = channels(color)
  [(red, 0.2126), (green, 0.7152), (blue, 0.0722)].sum(
    ((channel, weight)) => weight * colors.srgb_to_linear(F64(channel) / 255.0)
  )
}

// The column and row of a patch's first cell. It has three rows of six.
fn corner_of(spot: Spot) -> (Int, Int) { (4 + 6 * spot.column, 3 + 3 * spot.row) }

fn cells_of(spot: Spot) -> List<(Int, Int)> {
  (left, top) = corner_of(spot)
  List.filled_by(18, i => (left + i % 6, top + i / 6))
}

pub fn Screen.patch(self, spot: Spot) -> List<Char> {
  cells_of(spot).map(((column, row)) => @char(column, row))
}

pub fn Screen.patch_contrasts(self, spot: Spot) -> List<F64> {
  cells_of(spot).map(((column, row)) => @contrast(column, row))
}

pub fn Screen.patch_text(self, spot: Spot, row: Int) -> Text {
  (left, top) = corner_of(spot)
  @text(top + row, left, 6)
}

// What a probe has left in the middle of a patch.
pub fn Screen.mark(self, spot: Spot) -> Text { @patch_text(spot, 1) }

pub fn Screen.patch_pixel(self, spot: Spot, x: Int, y: Int) -> Rgb {
  (left, top) = corner_of(spot)
  @pixel(left + x, 2 * top + y)
}

pub fn Screen.patch_pixels(self, spot: Spot) -> List<Rgb> {
  List.filled_by(36, i => @patch_pixel(spot, i % 6, i / 6))
}

// The two lines below the pit.
pub fn Screen.remark(self) -> Text { @text(20) }
pub fn Screen.picky_remark(self) -> Text { @text(21) }

// What a pixel of the pit looks like in 256 colors. Embers are yellow, and a potato is tan.
pub type Look = gray | glow | ember | potato | muddy

pub fn look_of(color: Rgb) -> Look {
  (red, green, blue) = channels(color)
  if red == green and green == blue { return :gray }
  if red > 2 * green and red > 2 * blue { return :glow }
  if red == 255 and green >= 0xaf and green > blue { return :ember }
  if red > green > blue > 0 { :potato } else { :muddy }
}

// What the pit's list of friends says of each, from Ada to Esme.
pub fn Screen.friends(self) -> Text { List.filled_by(5, at => @text(14 + at, 69, 11)).join(", ") }

// The cells just outside the pit, on all four sides.
pub fn Screen.stones(self) -> List<Char> {
  [2, 18].flat_map(row => List.filled_by(54, i => @char(4 + i, row)))
    + [2, 3, 58, 59].flat_map(column => List.filled_by(15, i => @char(column, 3 + i)))
}

// The cells between each pair of brackets on the walk's screen, from left to right.
pub data Gauge { left: Int, right: Int, lit: Int }

pub fn Screen.gauges(self) -> List<Gauge> {
  var gauges = List<Gauge>(), left = 0
  for column, cell in @rows[20] {
    if cell.char == '[' { left = column + 1 }
    if cell.char == ']' {
      gauges.push(Gauge { left, right: column, lit: @text(20, left, column - left).count("■") })
    }
  }

  gauges
}

pub fn Gauge.is_full(self) -> Bool { @lit == @right - @left }

// Finds a held potato by its pixels, just above the hands, and returns the gauge below it.
pub fn Screen.gauge_under_potato(self) -> Gauge? {
  @gauges().first_where(gauge => @pixel((gauge.left + gauge.right) / 2, 27) != night)
}

// What's written at a seat of the last screen. `layers` goes from the skin to the heart, and only a
// picky friend has an order and points.
pub data Seat {
  name: Text,
  caption: Text,
  layers: List<Text>,
  order: Text,
  comment: Text,
  points: Text,
}

pub fn left_of_seat(seat: Int) -> Int { 16 * seat }

pub fn Screen.seats(self) -> List<Seat> {
  List.filled_by(5, seat => {
    left = left_of_seat(seat)
    Seat {
      name: @text(1, left, 16),
      caption: @text(2, left, 16),
      layers: List.filled_by(5, depth => @text(13 + depth, left + 9, 7)),
      order: @text(18, left, 16),
      comment: @text(19, left, 16),
      points: @text(20, left, 16),
    }
  })
}

pub fn Screen.seat_of(self, name: Str) -> Seat {
  @seats().first_where(seat => seat.name == name) else panic("everyone has a seat")
}
