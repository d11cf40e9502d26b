// Types into the built program, PROGRAM, on a terminal of its own, and checks what it draws.
//
// Keep this to starting, a key or two and quitting. Test whole screens with a ui.Session.
import settings
import ./pty { wait_for }

fn main() {
  program = settings.program("PROGRAM") else panic("PROGRAM isn't set")
  pty.play(program, (terminal, edit screen) => {
    wait_for(terminal, edit screen, "A knife glides")
    terminal.add("\r".bytes)
    wait_for(terminal, edit screen, "Pancake 1 of 8")
    terminal.add("\r".bytes)
    wait_for(terminal, edit screen, "skip to the table", typing: " ")
    terminal.add("s".bytes)
    wait_for(terminal, edit screen, "What every piece was worth")
    terminal.add("g ".bytes)
    wait_for(terminal, edit screen, "Loves   ● berries")
  })
}
