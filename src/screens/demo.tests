// The example in README.md, on the notes in demo/.
import ../samples { disk_with }
import ./screen { file, start }
import /test/keys { ctrl_end, next_link, open, rename_to }

const demo = embed "../../demo/"

with Fs, Disk, FileInfo, FileControl = disk_with([])

test "the example runs as it's shown" {
  for (name, contents) in demo { Fs.write_file("notes/{name}", contents) }
  var screen = start([])
  screen.press("{open}Working memory\r")
  screen.press("{ctrl_end}See [[naps\r")
  expect screen.text().ends_with("\nSee [[Sleep#Naps]]")

  screen.press("{next_link}{next_link}\r")
  expect screen.place() == ("Sleep.md", try file("Sleep.md").find_bytes("## Naps"))
  expect screen.shows("Points here: 3 links, 1 mention") and screen.shows("See Sleep#Naps")

  screen.press("{rename_to}Rest\r")
  expect screen.shows("3 links in 3 notes")
  expect screen.shows("[[Sleep#Naps]] → [[Rest#Naps|Sleep#Naps]]")

  screen.press("\r")
  expect screen.shows("Renamed to Rest.md, and updated 3 links.")
  expect file("Working memory.md").ends_with("\nSee [[Rest#Naps|Sleep#Naps]]")
}
