// The real main, on terminals of different kinds.
import server/scenarios
import ./art
import ./scene { dots_on_card, dots_shown, finish, play_on, start, type_keys }

test "Gold shows on a terminal that doesn't say that it has 256 colors" with scenarios {
  terminal = each("TERM=screen", "TERM=xterm", "TERM=xterm-256color NO_COLOR=1")
  play_on(terminal.words().map(setting => copy setting), () => {
    table = start()
    type_keys(table, "6 6 2 2 7 7 c 4 m")
    expect dots_shown(table, art.shade(:gold)) == 168
    finish(table)
    expect dots_on_card(art.shade(:gold)) == 168
  })
}
