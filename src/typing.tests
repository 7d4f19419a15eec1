// How tests write what's typed. A space is a pause of one second, and an _ is the Space key. So
// "6 62_" is a 6, a pause, and then 6, 2 and Space all at once.

pub const space = "_"
pub const enter = "\r"
pub const up = "\x1b[A"
pub const down = "\x1b[B"
pub const right = "\x1b[C"

// What the terminal sends between one pause and the next.
pub fn bursts(keys: Str) -> List<Text> { keys.split(' ').map(burst => burst.replace(space, " ")) }

expect bursts("6 62_") == ["6", "62 "]
