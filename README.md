# Notes That Link Themselves

A full-screen editor for a folder of `.md` and `.txt` notes. It completes links as you type, lists
what points at the open page, and repairs every link when you rename a page or a heading,
or file a page in a folder.

    stet build
    cp -r demo tmp/demo
    tmp/main tmp/demo

Pass your own folder in place of the demo. A page's title is its file's name. What you type is saved
within a second, and changes from other programs show up when you pause.

## Links

| Write | It reaches | It reads as |
|-|-|-|
| `[[Sleep]]` | Sleep.md | Sleep |
| `[[Sleep#Naps]]` | the heading `## Naps` there | Sleep#Naps |
| `[[#Naps]]` | that heading in this page | #Naps |
| `[[Sleep\|rest]]` | Sleep.md | rest |

A link shows its brackets only while the cursor is on it, and is red if it leads nowhere. Renaming
Sleep to Rest turns `[[Sleep]]` into `[[Rest|Sleep]]`, so the sentence reads as it did. In a table's
cell, write the bar as `\|`, as a rename does there.

A rename also repairs Markdown links, so `[the note](Sleep.md)` becomes `[the note](Rest.md)`. They
aren't followed, or listed in the lower pane. It doesn't repair `[[Sleep.md]]`, definitions such as
`[1]: Sleep.md`, or links in hidden files or behind symbolic links.

Code holds no links, so a rename leaves it alone. It's what is between backticks within a paragraph,
or in a closed block that's fenced by three or more backticks or tildes, even in a list or a
quotation. Indentation alone doesn't make code, so filing a page may rewrite an indented
`ops[k](a, b)` as if it were a link. Put a fence around it.

Ctrl-R takes a folder too, counted from the top of the notebook, and makes it if it's missing.

| Give | 2021/Sleep.md becomes |
|-|-|
| `Rest` | 2021/Rest.md |
| `Archive/2021/Rest` | Archive/2021/Rest.md |
| `Archive/` | Archive/Sleep.md |
| `/Rest` | Rest.md |

Filing a page repairs the Markdown links to it, and its own links and images too, so
`![](plot.png)` may become `![](../plot.png)`. Its definitions and any HTML are left as they are.

Ctrl-T renames a heading in the same way. Renaming Naps to Short naps turns `[[Sleep#Naps]]` into
`[[Sleep#Short naps|Sleep#Naps]]`, and `[a](Sleep.md#naps)` into `[a](Sleep.md#short-naps)`. Where a
page repeats a heading, links reach the first. Numbering such as `#notes-1` for a later one isn't
understood, so such a link is neither repaired nor protected.

Typing in a heading isn't a rename. The lower pane lists the links that this breaks first, labelled
`broken`.

## Keys

| Key | What it does |
|-|-|
| `[[` | Offers titles and headings. Up and Down choose, Enter or Tab accepts, Esc closes |
| Ctrl-N | Moves into the next link |
| Enter, inside a link | Follows it, and starts the page if it's missing |
| Ctrl-B | Goes back |
| Ctrl-O | Opens or starts a page by its title |
| Tab | Moves between the panes. In the lower one, Enter goes to the sentence, and `l` turns a mention into a link |
| Ctrl-R | Renames the page or files it in a folder, after a preview |
| Ctrl-T | Renames the nearest heading at or above the cursor, after a preview |
| Ctrl-Z, Alt-Z | Undo and redo, in the open page |
| Ctrl-K, Ctrl-U, Ctrl-W, Ctrl-Y | Cut to the line's end, to its start, or a word, and put it back, in any page. Cuts with no other key between them are one cut |
| Alt-Backspace, Ctrl-Backspace, Alt-D | Delete a word, and leave what was cut alone |
| Ctrl-S, Ctrl-Q | Save now, and quit |

Arrows, Home, End, Page Up, Page Down, Ctrl-Home and Ctrl-End move as usual.

## What's proved, and what's tested

The proofs and checks below rely on these jobs, which are only tested:
- listing the folder's notes, and decoding a file that isn't UTF-8
- finding the links, headings and code in a note's text
- working out which file and heading a Markdown link names
- deciding when two titles or headings are the same

So if a link is mistaken for code, a rename leaves it broken, and if code is mistaken for a link,
filing may change it. No proof rules out a crash.

**Proved**
- *Where a link leads.* It reaches the first page by path that has its title, and the first heading
  of its name there. Putting the cursor in that place is only tested.
- *Refusing a page's rename.* It's refused if another page has the new path, or if you change the
  title to another page's. The only other reasons are these:
  - the title or the folder isn't allowed, or neither has changed
  - a link to a missing page or file already uses the new name
  - a link would reach another heading, or another page of the same title
  - a note that needs repair isn't UTF-8, or fails the check below

  The disk can refuse it too. That, and which names aren't allowed, are only tested.
- *Where a page is filed.* It gets the folder and the title that were asked for, and keeps its
  extension. Its new path is inside the notebook, and isn't hidden. Reading the folder out of what
  you type is only tested. So is refusing a name or a path that's too long, or a path that goes
  through a file or a symbolic link.
- *Refusing a heading's rename.* It's refused if another heading in the page has the new name, or
  the page isn't UTF-8. Which names aren't allowed, and that it isn't refused needlessly, are only
  tested.
- *What a heading's rename changes.* It changes links and the heading's words, and no other text.
  Finishing it after a crash changes only links. Finding the heading at the cursor, and its words in
  its line, is only tested.
- *A page's preview.* If a note hasn't changed since the preview, its repair makes just the changes
  that were listed for it, and each is inside a link. Drawing the list, getting round to every note,
  and repairing the page itself once it has moved are only tested.
- *Accepting a rename.* No page is moved, folder made or heading renamed until you press Enter in
  the preview, the rename is worked out again with the same result, and a recovery file is written.
  It's only tested that the notes are read afresh for this, that the recovery file holds the rename,
  and that no link is repaired sooner.
- *Mentions.* A title that's found in a note is suggested unless it overlaps a longer one, or an
  earlier one that's as long, or is followed by a dot and an ASCII letter or digit, as in
  `sleep.csv`. Nothing else is suggested. Finding every title, leaving out links, code and
  addresses, and filling the lower pane are only tested.
- *Saving.* A save only marks your text as saved once it has been written, to its file or to a copy.
  It looks at the file first, and doesn't replace another editor's change. A change in the instant
  after that look would be lost.
- *Leaving a page.* Another page is never opened while this one is marked as unsaved. That quitting
  saves it, and that your keys reach its text, are only tested.
- *Files.* The program writes a note only by reading it first, or under a name that's free. It never
  removes a note. If a power cut while filing leaves one file under both names, it removes the old
  name.

**Checked every time.** When you rename something or link a mention, each note's new text is checked
first, and isn't written if it fails.
- *After a page's rename, every link keeps its wording and reaches the same page and heading,* or
  still reaches none. Each repaired note is checked to have the same wording, headings and links,
  apart from the new name. Where a Markdown link is repaired, that note's headings are only counted.
  - For links in double brackets, it's proved that the rule then holds for the whole notebook, as
    long as every repair gets written and nothing else changes the notes meanwhile.
  - For Markdown links, a filed page's own included, that's only tested. One kind isn't protected:
    a `#fragment` for a heading that itself holds a repaired link, such as `## On [it](Sleep.md)`.
- *After a heading's rename, every link keeps its wording and reaches the same page and heading,* or
  still reaches none. Before the preview, each link of either kind is followed in the notes as they
  would be, and it's proved that the rename is refused unless they all end where they did. That the
  files then end up as planned is only tested.
- *A mention that you link reaches the open page.* Its note is checked to keep its words, its
  headings and its other links in double brackets, and it's proved that this check can't be skipped.
  Markdown links aren't checked, and linking a mention inside one can break it (see REVIEWS.md).

That ordinary notes pass these checks is only tested, on generated notes that are full of stray
brackets, backticks and parentheses.

**Only tested**
- Reading links, headings and code, against a second, plain reader, and Markdown links on examples.
- Whole renames and filings of pages, and renames of headings, from the plan to the bytes in each
  file, and a page's preview on the screen, against a model that uses none of the program's code.
  Its notebooks have subfolders, `.txt` files, shared titles, links within a page, missing and
  repeated headings, headings that hold links, Markdown links and their fragments, tables and code.
- Which links are broken, against that model, and that this follows your edits.
- A rename never adds a column to a table's row that begins with a bar.
- An offer that names only a page keeps the link's heading and wording.
- A rename is made in full or not at all, under simulated kills, power cuts and disk failures. That
  includes telling whether the file had moved or the heading had changed, if the page has been
  edited or filed away since, or a moved file copied. NOTES.md has the cases that can't be told. The
  built program is also killed in the middle of a heading's rename, and of a filing, over 4,000
  notes.
- No text is lost under disk failures, or while two editors change the notes in a generated order.
- Your text is saved as the first free copy, whatever another program puts in the page's place or at
  the copies' names.
- Ctrl-Y puts back all that the last run of cuts took, with generated keys between.
- Editing, completion, the lower pane and the screen, also with random keys.
- Typing keeps up in a page that's full of links into 4,000 headings.
- A page titled "0 0" opens within a second beside a note that has "0 " 100,000 times.
- A rename is previewed within a second beside 100,000 fences that are never closed.
- A notebook of 20,000 notes, in the built program. It opens in about half a second, and a rename
  of a page or a heading that updates 2,000 of them takes about a second on a fast disk.
