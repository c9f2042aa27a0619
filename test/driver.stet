// Runs the built program, PROGRAM, on a terminal of its own, over the folder called notes.
import exec
import io
import settings
import tasks
import extra/tui
import ./keys { quit }

const patience = 60s

// Far more than a key should take, to allow for a slow machine.
const max_time_per_key = 250ms

const max_time_to_open = 1s

// `screen` is a terminal emulator, on which the program's output is played.
pub type Driver { child: exec.Child, screen: tui.Pane }

pub fn Driver.start() -> Driver {
  program = settings.program("PROGRAM") else panic("PROGRAM isn't set")
  options = exec.Start {
    input: :terminal,
    output: :terminal,
    rows: 24,
    columns: 80,
    input_permit: exec.any_input(),
  }

  :started(child) = exec.start("{program} notes", options) else panic("it didn't start")
  Driver { child, screen: tui.Pane.new(80, 24, 0) }
}

// Types the keys, waits until the screen shows the text, and prints how long that took.
pub fn Driver.press(edit self, keys: Str, expected: Str) {
  start = Clock.monotonic()
  terminal = Exec.stream(@child, :input) else panic("it has no terminal")
  terminal.add(keys.bytes)
  while not @screen.frame(0).text().contains(expected) {
    output = tasks.limit_waits(patience, () => terminal.next()) catch _ { none }
    _ = @screen.push(output else panic("it didn't show {expected}, but {@screen.frame(0).text()}"))
  }

  Console.print("{(Clock.monotonic() - start).ms()} ms until {expected}")
}

// Like `press`, but panics if that takes longer than opening a page should.
pub fn Driver.press_promptly(edit self, keys: Str, expected: Str) {
  deadline = Clock.monotonic() + max_time_to_open
  @press(keys, expected)
  if Clock.monotonic() > deadline { panic("it stalled before it showed {expected}") }
}

// Types ASCII text a key at a time, waiting for each to show, and panics if that's slow on average.
pub fn Driver.type_briskly(edit self, text: Str) {
  deadline = Clock.monotonic() + max_time_per_key * text.size
  for at in 0..text.size {
    @press(text[at..at + 1], text[..at + 1])
    if Clock.monotonic() > deadline { panic("it can't keep up with typing") }
  }
}

// Types the keys, and kills the program as soon as `is_time` says so.
pub fn Driver.kill_after(edit self, keys: Str, is_time: fn() -> Bool fails io.Error) {
  deadline = Clock.monotonic() + patience
  terminal = Exec.stream(@child, :input) else panic("it has no terminal")
  terminal.add(keys.bytes)
  while not is_time() {
    if Clock.monotonic() > deadline { panic("the time to kill it never came") }
    _ = tasks.sleep(1ms)
  }

  _ = Exec.signal(@child, :kill, false)
  _ = exec.wait_for_end(@child)
}

pub fn Driver.quit(edit self) {
  terminal = Exec.stream(@child, :input) else panic("it has no terminal")
  terminal.add(quit.bytes)

  // Read to the end, since it can't end while the terminal's buffer is full.
  while tasks.limit_waits(patience, () => terminal.next()) is not none {}
  if not exec.wait_for_end(@child) is :exited(0) { panic("it didn't end cleanly") }
}

pub fn check_file(path: Path, expected: Str) {
  found = io.read_text(path)
  if found != expected { panic("a file should hold {expected}, but holds {found}") }
}
