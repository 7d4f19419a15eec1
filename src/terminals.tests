// The real main, on terminals of different kinds.
import server/scenarios
import ./art
import ./choices
import ./picture { Color }
import ./scene { dots_on_card, dots_shown, finish, play_on, start, type_keys }

test "Gold shows on a terminal that doesn't say that it has 256 colors" with scenarios {
  terminal = each("TERM=screen", "TERM=xterm", "TERM=xterm-256color NO_COLOR=1")
  play_on(terminal.words().map(setting => copy setting), () => {
    table = start()
    type_keys(table, "6 6 2 2 7 7 c 4 m")
    expect dots_shown(table, art.shade(:gold)) == 168
    finish(table)
    expect dots_on_card(art.shade(:gold)) == 168
  })
}

table Term | setting: Str {
  unset    | ""
  dumb     | "TERM=dumb"
  vt100    | "TERM=vt100"
  linux    | "TERM=linux"
  screen   | "TERM=screen"
  xterm    | "TERM=xterm"
  full     | "TERM=xterm-256color"
  direct   | "TERM=xterm-direct"
}

test "whatever the terminal's settings say, each color on the screen is the one on the card" (
  term: Term,
  has_colorterm: Bool,
  has_no_color: Bool,
  colors: [Color; 2],
) with scenarios {
  var settings: List<Text> = if term is :unset { [] } else { [term.setting] }
  if has_colorterm { settings.push("COLORTERM=truecolor") }
  if has_no_color { settings.push("NO_COLOR=1") }
  keys = colors.map(color => "{choices.shortcut(:paint(color)) else panic("it has a key")}")
  play_on(settings, () => {
    table = start()
    type_keys(table, "6 6 2 2 7 7 c {keys.join(" n ")} m")
    shown = scene.picture_shown(table)
    finish(table)
    expect shown == scene.picture_on("card-001.txt")
  })
}
