// How tests write what's typed. A space is a pause of one second, and an _ is the Space key. So
// "6 62_" is a 6, a pause, and then 6, 2 and Space all at once.

pub const space = "_"
pub const enter = "\r"
pub const up = "\x1b[A"
pub const down = "\x1b[B"
pub const right = "\x1b[C"

// What the terminal sends between one pause and the next.
pub fn bursts(keys: Str) -> List<Text> { keys.split(' ').map(burst => burst.replace(space, " ")) }

expect bursts("6 62_") == ["6", "62 "]

pub const sample_keys: List<Text> =
  ["\t", enter, space, space, up, right] + "1234567890acdefglmnoprsuz+-".char_list().map(c => "{c}")

// The keys that move the light and pick have cases of their own, so that they come often.
pub type HelperKey = tab | enter | up | down | other(u8)

pub table keys_of(key: HelperKey) -> Text {
  :tab         => "\t"
  :enter       => enter
  :up          => up
  :down        => down
  :other(step) => sample_keys[step % sample_keys.size]
}
