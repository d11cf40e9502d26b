// Presses Ctrl-Z during a rest in the built program, PROGRAM, under a shell with job control.
import exec
import tasks
import ./pty { wait_for }

// `read` only gets its line if the terminal has been handed back in working order.
const job = `"$PROGRAM" --seed 1; echo "In the shell"; read line; fg`

fn main() {
  pty.play(exec.any_command(["sh", "-mc", job]), (terminal, edit screen) => {
    wait_for(terminal, edit screen, "A knife glides")
    terminal.add("\r\r".bytes)
    wait_for(terminal, edit screen, "You called first.", typing: " ")
    _ = tasks.sleep(300ms)
    terminal.add("\x1a".bytes)
    wait_for(terminal, edit screen, "In the shell")

    resumed = Clock.monotonic()
    terminal.add("\r".bytes)
    wait_for(terminal, edit screen, "You have your piece.")
    rested = Clock.monotonic() - resumed
    if rested < 1500ms { panic("the rest ended {rested} after fg") }
  })
}
