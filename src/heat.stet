// Temperatures, which the ashes, the potatoes and the stick all share.

// Heat is kept in thousandths of a degree Celsius, so that one tick's trickle isn't rounded away.
pub const degree = 1000

// Nothing is colder than the night, or hotter than an ember.
pub const night_air = 15 * degree
pub const ember_heat = 600 * degree

pub type Heat = Int where night_air <= it <= ember_heat

pub fn degrees(heat: Heat) -> Int { heat / degree }
