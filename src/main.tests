// These tests run the real main on a fake terminal. Time is simulated, so waiting takes no time.
import sockets { FakeSignals }
import system { FakeEnv, FakeLog, FakeStdin, FakeStdout }
import tasks
import unix { FakeTerminal }
import ./samples { disk_with }
import /test/keys { ctrl_end, interrupt, quit }

with Env = FakeEnv { vars: Map(), arguments: ["notes"] },
  Fs, Disk, FileInfo, FileControl = disk_with([("Sleep.md", "Rest.")]),
  Log = FakeLog.new(),
  Signals = FakeSignals.new(),
  Stdin = FakeStdin { input: [], stays_open: true },
  Stdout, Console = FakeStdout.new(),
  Terminal = FakeTerminal.new()

test "Ctrl-Q quits, and the terminal is put back" {
  // If the key were lost, the program would rightly keep running.
  run_as_written()
  Stdin.after(2s, quit)
  expect main() == 0 and Terminal.mode is :normal
  expect Stdout.out.contains("Rest.")
}

test "Ctrl-C isn't a success" {
  run_as_written()
  Stdin.after(1s, interrupt)
  expect main() == 130
}

test "the terminal is put back after SIGTERM" {
  run_as_written()  // If the signal were lost, the program would rightly keep running.
  Signals.after(1s, :term)
  _ = main()
  expect Terminal.mode is :normal and Signals.exit_signal == :term
}

test "it says so if there's no terminal" {
  Terminal.attached = false
  expect main() == 1 and Log.lines.any(line => line.contains("can't use the terminal"))
}

test "it says so if the folder is missing" {
  Env.arguments = ["elsewhere"]
  expect main() == 1 and Log.lines.any(line => line.contains("no such file or folder"))
}

test "what was just typed is saved, however the program ends" {
  run_as_written()
  Stdin.after(100ms, "Do ")
  match each(0..3) {
    0 => Stdin.after(200ms, quit)
    1 => Stdin.after(200ms, interrupt)
    else => Signals.after(200ms, :hup)
  }

  _ = main()
  expect io.read_text("notes/Sleep.md") == "Do Rest."
}

test "quitting saves the text, though a sync has just changed the page and added a copy" {
  run_as_written()
  Stdin.after(100ms, "Do ")
  Stdin.after(300ms, quit)
  (exit_code, _) = tasks.all(
    () => main(),
    () => {
      _ = tasks.sleep(200ms)
      for title in ["Sleep", "Sleep (copy 1)"] { io.save("notes/{title}.md", "Theirs.") }
    },
  )

  expect exit_code == 0 and io.read_text("notes/Sleep (copy 2).md") == "Do Rest."
}

test "text that can't be saved is printed at the end" {
  run_as_written()
  Fs.free_bytes = 0
  Stdin.after(1s, "Do {quit}")
  expect main() == 1 and Stdout.out.ends_with("Do Rest.\n")
}

test "a page that's printed at the end keeps its tabs" {
  run_as_written()
  Fs.write_file("notes/Sleep.md", "hours\t7")
  Fs.free_bytes = 0
  Stdin.after(1s, "My {quit}")
  expect main() == 1 and Stdout.out.ends_with("My hours\t7\n")
}

test "a printed page has every character that's safe for a terminal, and no others" (
  chars: [Char; 4],
) {
  run_as_written()
  spacing = each(" ", "\t", "\n")
  Fs.write_file("notes/Sleep.md", chars.map(char => "{char}.").join(spacing))
  Fs.free_bytes = 0
  Stdin.after(1s, "{ctrl_end}!{quit}")
  shown = chars.map(char => if char.is_unsafe_to_print() and char is not '\t' | '\n' {
    "\u{fffd}."
  } else {
    "{char}."
  })

  expect main() == 1 and Stdout.out.ends_with("{shown.join(spacing)}!\n".trim_prefix("\u{feff}"))
}

test "a second copy can't open the same folder" {
  run_as_written()
  Stdin.after(2s, quit)
  expect tasks.map_index(2, _ => main()).sorted() == [0, 1]
  expect Log.lines.any(line => line.contains("open in another window"))
}

test "what was just typed is saved even if the terminal can't be put back" {
  run_as_written()
  Terminal.set_input_mode.answer_next(:done(:normal))
  Terminal.set_input_mode.answer_next(:failed(:other))
  Stdin.after(100ms, "Do {quit}")
  expect main() == 0 and io.read_text("notes/Sleep.md") == "Do Rest."
}
