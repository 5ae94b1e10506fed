// Types into the built program, PROGRAM, on a terminal of its own, and checks what it draws.
import exec
import net
import settings
import tasks
import extra/tui

// Plays the program's output on `screen`, which is a terminal emulator, until that shows `text`.
fn wait_for(terminal: net.Conn, edit screen: tui.Pane, text: Str) {
  while not screen.frame(0).text().contains(text) {
    output = tasks.limit_waits(10s, () => terminal.next()) catch _ { none }
    _ = screen.push(output else panic("it didn't show {text}, but {screen.frame(0).text()}"))
  }
}

fn main() {
  program = settings.program("PROGRAM") else panic("PROGRAM isn't set")
  options = exec.Start {
    input: :terminal,
    output: :terminal,
    rows: 24,
    columns: 80,
    input_permit: exec.any_input(),
  }

  :started(child) = exec.start(program, options) else panic("it didn't start")
  terminal = Exec.stream(child, :input) else panic("it has no terminal")
  var screen = tui.Pane.new(80, 24, 0)
  wait_for(terminal, edit screen, "start a shift")
  terminal.add("3".bytes)
  wait_for(terminal, edit screen, "05:00  May holiday")
  terminal.add(" ".bytes)
  wait_for(terminal, edit screen, "05:05")
  terminal.add("v".bytes)
  wait_for(terminal, edit screen, "back to the shift")
  terminal.add(" v".bytes)
  wait_for(terminal, edit screen, "v overview")
  wait_for(terminal, edit screen, "05:05")

  // Sit out the rest of the longest kind of shift.
  terminal.add(" ".repeat(150).bytes)
  wait_for(terminal, edit screen, "You loaded 0 of")

  // Look at the end of both shifts, and then practice the whole of it.
  terminal.add(("g" + "\x1b[B".repeat(15)).bytes)
  wait_for(terminal, edit screen, "The shift has ended.")
  terminal.add("\t".bytes)
  wait_for(terminal, edit screen, "DEBRIEF: Marijke's shift")
  terminal.add(("\t" + "\x1b[A".repeat(15) + "\r").bytes)
  wait_for(terminal, edit screen, "PRACTICE  05:00")
  terminal.add(" ".repeat(150).bytes)
  wait_for(terminal, edit screen, "On your first try, you loaded 0.")

  // The first try is still there to look at.
  terminal.add("b".bytes)
  wait_for(terminal, edit screen, "DEBRIEF: your shift  05:00")
  terminal.add("\x1b".bytes)
  wait_for(terminal, edit screen, "b first try")

  // Replay it, and clock off with all of it still to come.
  terminal.add("rq".bytes)
  wait_for(terminal, edit screen, "e clock off")
  terminal.add("e".bytes)
  wait_for(terminal, edit screen, "You clocked off at 05:00.")
  terminal.add("gq".bytes)

  // Read to the end, since it can't end while the terminal's buffer is full.
  while tasks.limit_waits(10s, () => terminal.next()) is not none {}
  if not exec.wait_for_end(child) is :exited(0) { panic("it didn't end cleanly") }
}
