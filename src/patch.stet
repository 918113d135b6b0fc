// One patch of the pit on the screen: where it is, what it may show and where each thing goes.
// Each palette has a module that paints it, which is patch_true_color, patch_256 or patch_shades.
import ./heat { Heat, degree }
import ./picture { Picture, Rgb, fraction, speckle }
import ./pit { Embers, Spot, full_heap }
import ./supper { Supper }

// A patch is a square of this many pixels, which is as many columns and half as many rows.
pub const patch_size = 6

// The first pixel of the first patch.
pub const pit_left = 4
pub const pit_top = 6

// With 256 colors or none, ash looks hot from this heat up.
pub const hot_ash = 140 * degree

// A cell is given by its column and row within the patch. The stick covers the top and bottom rows,
// and the mark that a probe leaves is centered in the row between them.
//
//     . . . i . .      i  the owner's initial
//     a . . m . e      m  the middle of the mark, and all of a number of lumps
//     . . . . . .      a  and e are never covered, so they can always show the ash and any embers
pub const mark_row = 1
pub const initial_cell = (3, 0)
pub const mark_cell = (3, mark_row)
pub const ash_cell = (0, mark_row)
pub const ember_cell = (patch_size - 1, mark_row)

// The pixel that even the smallest heap lights. It's above the mark, and beside the initial.
const first_ember = (2, 1)

// How a palette writes on a found potato: the color of its mark and initial, and the color that's
// behind the initial.
pub data Lettering { ink: Rgb, paper: Rgb }

// A potato that hasn't been probed leaves no trace here, so no palette can give it away.
pub data Patch {
  left: Int,
  top: Int,
  heat: Heat,
  embers: Embers,
  has_stick: Bool,
  is_probed: Bool,
  has_found_potato: Bool,
}

pub fn Patch.of(game: Supper, spot: Spot) -> Patch {
  Patch {
    left: pit_left + spot.column * patch_size,
    top: pit_top + spot.row * patch_size,
    heat: game.pit.heat_at(spot),
    embers: game.pit.embers_at(spot),
    has_stick: spot == game.stick.spot,
    is_probed: game.is_probed(spot),
    has_found_potato: game.is_probed(spot) and game.owner_at(:buried(spot)) is not none,
  }
}

// The cell that holds this pixel of a patch.
pub fn cell_of(x: Int, y: Int) -> (Int, Int) { (x, y / 2) }

// How far a pixel is from the middle of its patch, across or down, in half pixels.
fn off_center(at: Int) -> Int { (2 * at + 1 - patch_size).abs() }

// Whether a pixel is in a band of this width through the middle of its patch.
pub fn is_in_middle(at: Int, width: Int) -> Bool { off_center(at) < width }

// Whether this pixel is an ember. A heap grows outward from the middle of its patch.
pub fn Patch.is_ember(self, x: Int, y: Int) -> Bool {
  if (x, y) == first_ember { return @embers > 0 }
  from_middle = fraction(off_center(x) + off_center(y), 2 * off_center(0))
  speckle(@left + x, @top + y, 2) + 0.3 * from_middle < fraction(@embers, full_heap)
}

pub fn Patch.fill(self, edit picture: Picture, color: fn(Int, Int) -> Rgb) {
  picture.fill(@left, @top, (patch_size, patch_size), color)
}

pub fn Patch.fill_cell(self, edit picture: Picture, cell: (Int, Int), color: Rgb) {
  picture.fill(@left + cell.0, @top + 2 * cell.1, (1, 2), (_, _) => color)
}

// Writes text that's centered on this cell.
pub fn Patch.write(self, edit picture: Picture, cell: (Int, Int), text: Str, color: Rgb) {
  picture.center(@left + cell.0, @top / 2 + cell.1, text, color)
}
