// These tests run the real main on a fake terminal. Time is simulated, so waiting takes no time.
import sockets { FakeSignals }
import system { FakeEnv, FakeLog, FakeStdin, FakeStdout }
import tasks
import unix { FakeTerminal }
import ./samples { disk_with }
import /test/keys { ctrl_end, interrupt, quit }

with Env = FakeEnv { vars: Map(), arguments: ["notes"] },
  Fs, Disk, FileInfo, FileControl = disk_with([("Sleep.md", "Rest.")]),
  Log = FakeLog.new(),
  Signals = FakeSignals.new(),
  Stdin = FakeStdin { input: [], stays_open: true },
  Stdout, Console = FakeStdout.new(),
  Terminal = FakeTerminal.new()

test "Ctrl-Q quits, and the terminal is put back" {
  // If the key were lost, the program would rightly keep running.
  run_as_written()
  Stdin.after(2s, quit)
  expect main() == 0 and Terminal.mode is :normal
  expect Stdout.out.contains("Rest.")
}

test "Ctrl-C isn't a success" {
  run_as_written()
  Stdin.after(1s, interrupt)
  expect main() == 130
}

test "the terminal is put back after SIGTERM" {
  run_as_written()  // If the signal were lost, the program would rightly keep running.
  Signals.after(1s, :term)
  _ = main()
  expect Terminal.mode is :normal and Signals.exit_signal == :term
}

test "it says so if there's no terminal" {
  Terminal.attached = false
  expect main() == 1 and Log.lines.any(line => line.contains("can't use the terminal"))
}

test "it says so if the folder is missing" {
  Env.arguments = ["elsewhere"]
  expect main() == 1 and Log.lines.any(line => line.contains("no such file or folder"))
}

test "what was just typed is saved, however the program ends" {
  run_as_written()
  Stdin.after(100ms, "Do ")
  match each(0..3) {
    0 => Stdin.after(200ms, quit)
    1 => Stdin.after(200ms, interrupt)
    else => Signals.after(200ms, :hup)
  }

  _ = main()
  expect io.read_text("notes/Sleep.md") == "Do Rest."
}

test "quitting saves the text, though a sync has just changed the page and added a copy" {
  run_as_written()
  Stdin.after(100ms, "Do ")
  Stdin.after(300ms, quit)
  (exit_code, _) = tasks.all(
    () => main(),
    () => {
      _ = tasks.sleep(200ms)
      for title in ["Sleep", "Sleep (copy 1)"] { io.save("notes/{title}.md", "Theirs.") }
    },
  )

  expect exit_code == 0 and io.read_text("notes/Sleep (copy 2).md") == "Do Rest."
}

test "text that can't be saved is printed at the end" {
  run_as_written()
  Fs.free_bytes = 0
  Stdin.after(1s, "Do {quit}")
  expect main() == 1 and Stdout.out.ends_with("Do Rest.\n")
}

test "a page that's printed at the end keeps its tabs" {
  run_as_written()
  Fs.write_file("notes/Sleep.md", "hours\t7")
  Fs.free_bytes = 0
  Stdin.after(1s, "My {quit}")
  expect main() == 1 and Stdout.out.ends_with("My hours\t7\n")
}

test "a printed page has every character that's safe for a terminal, and no others" (
  chars: [Char; 4],
) {
  run_as_written()
  spacing = each(" ", "\t", "\n")
  Fs.write_file("notes/Sleep.md", chars.map(char => "{char}.").join(spacing))
  Fs.free_bytes = 0
  Stdin.after(1s, "{ctrl_end}!{quit}")
  shown = chars.map(char => if char.is_unsafe_to_print() and char is not '\t' | '\n' {
    "\u{fffd}."
  } else {
    "{char}."
  })

  expect main() == 1 and Stdout.out.ends_with("{shown.join(spacing)}!\n".trim_prefix("\u{feff}"))
}

test "a second copy can't open the same folder" {
  run_as_written()
  Stdin.after(2s, quit)
  expect tasks.map_index(2, _ => main()).sorted() == [0, 1]
  expect Log.lines.any(line => line.contains("open in another window"))
}

test "what was just typed is saved even if the terminal can't be put back" {
  run_as_written()
  Terminal.set_input_mode.answer_next(:done(:normal))
  Terminal.set_input_mode.answer_next(:failed(:other))
  Stdin.after(100ms, "Do {quit}")
  expect main() == 0 and io.read_text("notes/Sleep.md") == "Do Rest."
}

// Starts the program beside a rename that an earlier run left unfinished, and quits.
fn restart_with(journal: Str) -> u8 {
  run_as_written()
  Fs.write_file("notes/.rename.json", journal)
  Stdin.after(1s, quit)
  main()
}

test "a heading's rename that was left unfinished is finished at the next start" {
  Fs.write_file("notes/Sleep.md", "## Dozes")
  Fs.write_file("notes/Log.md", "[[Sleep#Naps]] [a](Sleep.md#naps)")
  journal = `{"from":"Sleep.md","to":"Sleep.md","repairs_links":false,"is_confirmed":true,"inode":7,"heading":{"path":"Sleep.md","from":"Naps","to":"Dozes","number":0,"namesakes":1,"owns_title":true,"repoints":true,"reanchors":true}}`
  expect restart_with(journal) == 0 and not io.exists("notes/.rename.json")
  expect io.read_text("notes/Log.md") == "[[Sleep#Dozes|Sleep#Naps]] [a](Sleep.md#dozes)"
  expect io.read_text("notes/Sleep.md") == "## Dozes"
}

test "a filing that was left unfinished is finished at the next start" {
  io.remove("notes/Sleep.md")
  Fs.write_file("notes/Archive/Rest.md", "![](p.png)")
  Fs.write_file("notes/Log.md", "[[Sleep]] [a](Sleep.md)")
  journal = `{"from":"Sleep.md","to":"Archive/Rest.md","repairs_links":true,"is_confirmed":true,"inode":7,"own_targets":{"p.png":"../p.png"}}`
  expect restart_with(journal) == 0 and not io.exists("notes/.rename.json")
  expect io.read_text("notes/Archive/Rest.md") == "![](../p.png)"
  expect io.read_text("notes/Log.md") == "[[Rest|Sleep]] [a](Archive/Rest.md)"
}

test "it says so if the record of a rename is damaged, and changes nothing" {
  expect restart_with(`{"from":`) == 1
  expect Log.lines.any(line => line.contains(".rename.json, is damaged"))
  expect io.read_text("notes/.rename.json") == `{"from":`
  expect io.read_text("notes/Sleep.md") == "Rest."
}
