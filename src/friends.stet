// The people around the fire. Each has buried one potato.
import ./hands { Distance }

pub const friend_count = 5

// `distance` is how many steps away their plate is, and `shirt` is a color, as 0xRRGGBB.
pub table Friend | title: Str | distance: Distance | shirt: u32 {
  ada            | "Ada"      | 60                 | 0xff8fa8
  bo             | "Bo"       | 70                 | 0x7fd48a
  cleo           | "Cleo"     | 80                 | 0xc4a0ff
  dev            | "Dev"      | 90                 | 0x6cc4f0
  esme           | "Esme"     | 100                | 0xf0dc6a
}
