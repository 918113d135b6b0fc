// The people around the fire. Each has buried one potato.
import ./hands { Distance }

pub const friend_count = 5

// `distance` is how many steps away their plate is.
pub table Friend | title: Str | distance: Distance {
  ada            | "Ada"      | 60
  bo             | "Bo"       | 70
  cleo           | "Cleo"     | 80
  dev            | "Dev"      | 90
  esme           | "Esme"     | 100
}
