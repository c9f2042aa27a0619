# Notes That Link Themselves

A full-screen editor for a folder of `.md` and `.txt` notes. It completes links as you type, lists
what points at the open page, and repairs every link when you rename a page or a heading,
or file a page in a folder.

    stet build
    cp -r demo tmp/demo
    tmp/main tmp/demo

Pass your own folder in place of the demo. A page's title is its file's name. What you type is saved
within a second, and changes from other programs show up when you pause.

## Links

| Write | It reaches | It reads as |
|-|-|-|
| `[[Sleep]]` | Sleep.md | Sleep |
| `[[Sleep#Naps]]` | the heading `## Naps` there | Sleep#Naps |
| `[[#Naps]]` | that heading in this page | #Naps |
| `[[Sleep\|rest]]` | Sleep.md | rest |

A link shows its brackets only while the cursor is on it, and is red if it leads nowhere. Renaming
Sleep to Rest turns `[[Sleep]]` into `[[Rest|Sleep]]`, so the sentence reads as it did. In a table's
cell, write the bar as `\|`, as a rename does there.

A rename also repairs Markdown links, so `[the note](Sleep.md)` becomes `[the note](Rest.md)`. They
aren't followed, or listed in the lower pane. It doesn't repair `[[Sleep.md]]`, definitions such as
`[1]: Sleep.md`, or links in hidden files or behind symbolic links.

Ctrl-R takes a folder too, counted from the top of the notebook, and makes it if it's missing.

| Give | 2021/Sleep.md becomes |
|-|-|
| `Rest` | 2021/Rest.md |
| `Archive/2021/Rest` | Archive/2021/Rest.md |
| `Archive/` | Archive/Sleep.md |
| `/Rest` | Rest.md |

Filing a page repairs the Markdown links to it, and its own links and images too, so
`![](plot.png)` may become `![](../plot.png)`. Its definitions and any HTML are left as they are.

Ctrl-T renames a heading in the same way. Renaming Naps to Short naps turns `[[Sleep#Naps]]` into
`[[Sleep#Short naps|Sleep#Naps]]`, and `[a](Sleep.md#naps)` into `[a](Sleep.md#short-naps)`. Where a
page repeats a heading, links reach the first. Numbering such as `#notes-1` for a later one isn't
understood, so such a link is neither repaired nor protected.

Typing in a heading isn't a rename. The lower pane lists the links that this breaks first, labelled
`broken`.

## Keys

| Key | What it does |
|-|-|
| `[[` | Offers titles and headings. Up and Down choose, Enter or Tab accepts, Esc closes |
| Ctrl-N | Moves into the next link |
| Enter, inside a link | Follows it, and starts the page if it's missing |
| Ctrl-B | Goes back |
| Ctrl-O | Opens or starts a page by its title |
| Tab | Moves between the panes. In the lower one, Enter goes to the sentence, and `l` turns a mention into a link |
| Ctrl-R | Renames the page or files it in a folder, after a preview |
| Ctrl-T | Renames the nearest heading at or above the cursor, after a preview |
| Ctrl-Z, Alt-Z | Undo and redo, in the open page |
| Ctrl-K, Ctrl-U, Ctrl-W, Ctrl-Y | Cut to the line's end, to its start, or a word, and put it back, in any page |
| Ctrl-S, Ctrl-Q | Save now, and quit |

Arrows, Home, End, Page Up, Page Down, Ctrl-Home and Ctrl-End move as usual.

## What's proved, and what's tested

Every proof takes four things on trust, which are only tested: decoding a file that isn't UTF-8,
finding the links, headings and code in a note's text, working out which file and anchor a Markdown
link names, and deciding when two titles, headings or anchors are the same. None rules out a panic.

**Proved**
- *Where a link leads.* It reaches the first page by path that has its title, and the first heading
  of its name there. Putting the cursor in that place is only tested.
- *Refusing a page's rename.* No rename is planned if another page has the new path, or the title if
  that's new. One is always planned unless a new title or folder is unfit, neither is new, the name
  is taken, a link is waiting for it or for the new file, a link would reach another heading or
  another page of that title, or a note that needs repair isn't UTF-8 or fails the check below.
  Which names are unfit, and refusals by the disk, are only tested.
- *Where a page is filed.* Its new path has the folder and the title that were asked for, and its own
  extension. It doesn't begin with `/`, and no name in it begins with a dot, so it's a note's path
  inside the notebook. Reading the folder out of what you type, and refusing a file, a symbolic link
  or a path that's too long, are only tested.
- *Refusing a heading's rename.* None is planned if another heading in the page has the new name, or
  the page isn't UTF-8. Which names are unfit, and that it isn't refused needlessly, are only tested.
- *What a heading's rename changes.* In the page, it replaces the heading's words, links in double
  brackets and fragments, and keeps every other byte. Whatever is written after that, even following
  a crash, replaces only such links and fragments. Finding the heading at the cursor, and its words
  in its line, is only tested.
- *A page's preview.* If a note hasn't changed since the preview, its repair makes just the changes that
  were listed for it. Each replaces a link, or the path or the file's name in a Markdown link,
  and every other byte is kept. Drawing the list, getting round to every file, and that the page
  itself gets the same repair once it has moved, are only tested.
- *Accepting a rename.* A page's file is moved, a folder made or a renamed heading written only
  after Enter in the preview, if the same plan has just been made again, and once the rename is
  recorded on disk. That no link is repaired sooner is only tested.
- *Mentions.* Of all the titles found in a note, one is suggested just if none that overlaps it is
  longer, or as long and earlier. Each one found is a title, and none is missed in a run of words
  that's listed as beginning a title. Making that list, splitting the text into words, leaving out
  links, code and addresses, and filling the lower pane are only tested.
- *Saving.* A save only marks your text as saved once it has been written, to its file or to a copy.
  It never replaces a file that was found to hold anything but that text or the version you were
  editing. Another editor's save in the instant between that look and the replacement would be lost.
- *Leaving a page.* The step that opens another is never reached while this one is marked as unsaved,
  and quitting always tries a save. That keys reach the page's text is only tested.
- *Files.* The program writes a note only by reading it first, or under a name that's free. It never
  removes one, except for the old name of a file that it has just found under its new name too, as
  a power cut while filing can leave it.

**Checked every time.** A note that the program rewrites is first read back, and isn't written if
it fails the check.
- *After a page's rename, every link keeps its wording and reaches the same page and heading,* or
  still reaches none. Each repaired note is checked to have the same wording, headings and links,
  apart from the new name. In one where a Markdown link is repaired, headings are only counted,
  since they may hold that link. For links in double brackets, it's proved that this is enough for
  the whole notebook, even where pages share a title (src/rename_rules.stet). The proof supposes
  that the folder's notes were each read once, that every repair gets written, and that nothing else
  changes them meanwhile. For Markdown links, that it's enough is only tested, and so is picking
  which of a filed page's own links have to change.
- *After a heading's rename, every link reaches the same page and heading,* or still reaches none,
  and keeps its wording. Before the preview, every note is read as it would be, and each link of
  either kind is followed. It's proved that no rename is planned unless they all end where they did,
  and those in double brackets read as they did. Each repaired note is also checked to differ only
  in the headings that its links name. That the files then end up as planned is only tested.
- *A mention that you link reaches the open page.* Its note is checked to keep its other links, its
  headings and its words, and it's proved that this check can't be skipped.

That ordinary notes pass these checks is only tested, on generated notes that are full of stray
brackets, backticks and parentheses.

**Only tested**
- Reading links and headings, against a second, plain reader, and Markdown links on examples.
- Whole renames and filings of pages, and renames of headings, from the plan to the bytes in each
  file, and a page's preview on the screen, against a model that uses none of the program's code.
  Its notebooks have subfolders, `.txt` files, shared titles, links within a page, missing and
  repeated headings, headings that hold links, Markdown links and their fragments, tables and code.
- Which links are broken, against that model, and that this follows your edits.
- A rename never adds a column to a table's row that begins with a bar.
- An offer that names only a page keeps the link's heading and wording.
- A rename is made in full or not at all, under simulated kills, power cuts and disk failures. That
  includes telling whether the file had moved or the heading had changed, if the page has been
  edited or filed away since, or a moved file copied. NOTES.md has the cases that can't be told. The
  built program is also killed in the middle of a heading's rename, and of a filing, over 4,000
  notes.
- No text is lost under disk failures, or while two editors change the notes in a generated order.
- Editing, completion, the lower pane and the screen, also with random keys.
- Typing keeps up in a page that's full of links into 4,000 headings.
- A page titled "0 0" opens within a second beside a note that has "0 " 100,000 times.
- A notebook of 20,000 notes, in the built program. It opens in about half a second, and a rename
  of a page or a heading that updates 2,000 of them takes about a second on a fast disk.
