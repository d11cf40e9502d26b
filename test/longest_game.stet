// Plays the longest game in the built program, PROGRAM, by calling at once on every pancake.
import ./pty { wait_for }

fn main() {
  program = Env.get("PROGRAM") else panic("PROGRAM isn't set")
  pty.play("{program} --pancakes 12 --seed 1", (terminal, edit screen) => {
    wait_for(terminal, edit screen, "The most points after 12 pancakes wins.")
    for number in 1..=12 {
      terminal.add("\r".bytes)
      wait_for(terminal, edit screen, "Pancake {number} of 12")
      terminal.add("\r".bytes)
      wait_for(terminal, edit screen, "Behind the blade")
      wait_for(terminal, edit screen, "What every piece was worth", typing: " s")
    }

    terminal.add("\r".bytes)
    wait_for(terminal, edit screen, "#9 #10 #11 #12    Score")
    terminal.add("n".bytes)
    wait_for(terminal, edit screen, "Pancake 1 of 12")
  })
}
