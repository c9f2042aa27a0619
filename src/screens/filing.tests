// Filing a page in another folder.
import file_details
import io
import ../samples { disk_with }
import ./screen { Screen, file, start }
import /test/keys { down, end, escape, rename_to, undo }

with Fs, Disk, FileInfo, FileControl = disk_with([])

const naps = "## Naps\nShort."
const naps_log = "[[Sleep]] [[sleep#Naps]]"

// Starts on the page at this path, beside a note that links to it.
fn start_filing(path: Str) -> Screen { start([(path, naps), ("Log.md", naps_log)]) }

// Returns the path of every file, folder and link on the disk.
fn everything() -> List<Text> { io.walk(".", _ => true).map(entry => copy entry.name) }

test "a page is filed in a new folder, which is only made once the preview is accepted" {
  var screen = start_filing("Sleep.md")
  screen.press(rename_to)
  expect screen.shows("A folder can be given")
  screen.press("Archive/\r")
  expect screen.shows("Sleep.md → Archive/Sleep.md") and screen.shows("A folder will be made")
  screen.press(escape)
  expect io.list_names("notes") == ["Log.md", "Sleep.md"]

  screen.press("{rename_to}Archive/\r\r")
  expect io.list_names("notes") == ["Archive", "Log.md"] and file("Archive/Sleep.md") == naps
  expect file("Log.md") == naps_log and screen.shows("2 links, 0 mentions")
  screen.press("{down}Very ")
  screen.wait(1s)
  expect file("Archive/Sleep.md") == "## Naps\nVery Short." and not io.exists("notes/Sleep.md")
}

test "a page is filed under a new title, and keeps its extension" {
  var screen = start_filing("Sleep.txt")
  screen.press("{rename_to}Archive / 2021 / Rest\r\r")
  expect file("Archive/2021/Rest.txt") == naps and io.list_names("notes") == ["Archive", "Log.md"]
  expect file("Log.md") == "[[Rest|Sleep]] [[Rest#Naps|sleep#Naps]]"
}

test "a name with no slash keeps the folder, and a slash alone leaves that empty" {
  var screen = start_filing("2021/Sleep.md")
  screen.press("{rename_to}Rest\r\r")
  expect io.list_names("notes/2021") == ["Rest.md"]
  screen.press("{rename_to}/\r\r")
  expect file("Rest.md") == naps and io.list_names("notes/2021").is_empty()
}

test "a folder is counted from the top, and one that's there isn't made" {
  Fs.write_file("notes/Archive/Diet.md", "")
  var screen = start_filing("2021/Sleep.md")
  screen.press("{rename_to}Archive/Sleep\r")
  expect screen.shows("2021/Sleep.md → Archive/Sleep.md") and not screen.shows("will be made")
  screen.press("\r")
  expect file("Archive/Sleep.md") == naps and io.list_names("notes/2021").is_empty()
}

test "a filing that's refused says why, changes no file and makes no folder" {
  io.make_folders("outside")
  file_details.make_symlink("../outside", "notes/Linked")
  var screen = start_filing("Sleep.md")
  (files, paths) = (copy Fs.files, everything())
  (name, message) = each(
    ("../Sleep", "A folder's name can't begin with a dot."),
    (".old/Sleep", "A folder's name can't begin with a dot."),
    ("a/ .old/", "A folder's name can't begin with a dot."),
    ("a//Sleep", "A folder's name can't be blank."),
    ("Log.md/Sleep", "Log.md is a file or a symbolic link"),
    ("Sleep.md/a/", "Sleep.md is a file or a symbolic link"),
    ("Linked/Sleep", "Linked is a file or a symbolic link"),
    ("/Sleep", "That's its title already."),
    ("/", "That's its title already."),
    ("Archive/log", "Log.md has that title."),
    ("Archive/a#b", "A title can't have any of [ ] | #"),
    ("Archive/..", "A title can't begin with a dot."),
  )

  screen.press("{rename_to}{name}\r\r")
  expect screen.shows("Refused: {message}") and Fs.files == files and everything() == paths
}

test "a filing previews and repairs the Markdown links to the page and from it" {
  var screen = start([("Sleep.md", "[a](Log.md) ![](a.png)"), ("Log.md", "[b](Sleep.md#naps)")])
  screen.press("{rename_to}My old/\r")
  expect screen.shows("3 links in 2 notes") and screen.shows("[](a.png) → [](../a.png)")
  screen.press("\r{undo}")
  expect screen.text() == "[a](../Log.md) ![](../a.png)"
    and file("My old/Sleep.md") == screen.text()
  expect file("Log.md") == "[b](My%20old/Sleep.md#naps)"
}

test "a filing leaves the page's code alone" {
  code = """
    ````markdown
    ```js
    ops[k](a, b)
    ```
    ````

    - ```js
      ops[k](a, b)
      ```

    > ```js
    > ops[k](a, b)
    > ```

    ~~~
    ops[k](a, b)
    ~~~
    """

  var screen = start([("Sleep.md", "{code}\n\n![](plot.png)")])
  screen.press("{rename_to}Archive/\r\r")
  expect file("Archive/Sleep.md") == "{code}\n\n![](../plot.png)"
}

test "the preview is shown again if the folder would have to be made after all" {
  io.make_folders("notes/Archive")
  var screen = start_filing("Sleep.md")
  screen.press("{rename_to}Archive/\r")
  io.remove("notes/Archive")
  screen.press("\r")
  expect screen.shows("A folder will be made") and not io.exists("notes/Archive")
  screen.press("\r")
  expect file("Archive/Sleep.md") == naps
}

test "while a filing is held up, its page can be edited, and later its links are repaired once" {
  padding = " ".repeat(9000)
  var screen = start([("Sleep.md", "[a](Log.md)"), ("Log.md", "[b](Sleep.md){padding}")])
  Fs.free_bytes = 5000
  screen.press("{rename_to}Archive/\r\r")
  expect screen.shows("isn't finished")
  screen.press("{end} [c](Log.md)")
  screen.wait(4s)

  Fs.free_bytes = 1 << 20
  if each(true, false) { screen.wait(2s) } else { screen = start([]) }
  expect file("Log.md").trim() == "[b](Archive/Sleep.md)" and not screen.shows("isn't finished")
  expect file("Archive/Sleep.md") == "[a](../Log.md) [c](Log.md)"
}
