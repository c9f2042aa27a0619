// Opens pages whose titles are spelled over and over in a note, so that their mentions overlap.
import io
import ./driver { Driver }
import ./keys { open }

// `titles` has a comma between them, and the first is the one that's opened.
table Chain | titles: Str   | opening: Str | repeated: Str | listed: Str {
  itself    | "0 0"         | ""           | "0 "          | "0 links, 1 mention"
  another   | "a b,b a"     | ""           | "a b "        | "0 links, 1 mention"
  nested    | "1 1 1,1 1,1" | ""           | "1 "          | "0 links, 1 mention"
  wrapped   | "2 2"         | ""           | "2\n"         | "0 links, 1 mention"
  unspaced  | "東東"        | ""           | "東"          | "0 links, 1 mention"
  beaten    | "3 3,On 3 3"  | "On "        | "3 "          | "0 links, 0 mentions"
}

fn main() {
  for chain in Chain.all {
    io.remove_tree("notes")
    io.make_folders("notes")
    titles = chain.titles.split(',').list()
    for title in titles { io.save("notes/{title}.md", "") }
    io.save("notes/Data.md", chain.opening + chain.repeated.repeat(100_000))
    io.save("notes/Start.md", "")

    var program = Driver.start()
    program.press("", "Points here")
    program.press("{open}Start\r", "╭ Start")
    program.press_promptly("{open}{titles[0]}\r", "╭ {titles[0]}")
    program.press("", chain.listed)
    program.quit()
  }
}
