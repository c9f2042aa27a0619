# Notes That Link Themselves

This is a full-screen terminal editor for a folder of `.md` and `.txt` notes. It completes links
between pages as you type, shows the sentences that point at the open page, and repairs the links
when you rename a page or a heading, or move a page to another folder.

A page's title is its file's name. What you type is saved within a second, and changes from other
programs show up when you pause.

## Try it

Build the program, and run it on a copy of the demo. Later you can pass it your own folder.

    stet build
    cp -r demo tmp/demo
    tmp/main tmp/demo

1. **Open a page.** Press Ctrl-O, type `Working memory` and press Enter.
2. **Make a link.** Press Ctrl-End and type `See [[naps`. The heading `Sleep#Naps` is offered, and
   Enter completes the link to `[[Sleep#Naps]]`.
3. **Follow it.** Press Ctrl-N twice to move into that link, and then Enter. Sleep opens at its
   heading Naps. The lower pane counts "3 links, 1 mention", and your sentence is among them. A
   mention is a place where the title appears but isn't yet a link.
4. **Rename the page.** Press Ctrl-R, clear the title with Ctrl-U, type `Rest` and press Enter. A
   preview lists the three sentences that link here, and nothing has changed yet.
5. **Accept the rename.** Press Enter again, and the program says "Renamed to Rest.md, and updated 3
   links." Press Ctrl-Q to quit.

Your link now reaches Rest, and still reads as it did:

    $ tail -n 1 "tmp/demo/Working memory.md"
    See [[Rest#Naps|Sleep#Naps]]

## Links and renames

| Write | It reaches | It reads as |
|-|-|-|
| `[[Sleep]]` | Sleep.md | Sleep |
| `[[Sleep#Naps]]` | the heading `## Naps` there | Sleep#Naps |
| `[[#Naps]]` | that heading in this page | #Naps |
| `[[Sleep\|rest]]` | Sleep.md | rest |

A link shows its brackets only while the cursor is on it, and is red if it leads nowhere. If pages
share a title, links reach the first by path, and if a page repeats a heading, they reach the first.
In a table's cell, write the bar as `\|`. Code between backticks or fences holds no links.

A rename also repairs Markdown links, so `[the note](Sleep.md)` becomes `[the note](Rest.md)`. They
aren't followed, or listed in the lower pane.

To file a page in another folder, give Ctrl-R a path from the top of the notebook. Any missing
folder is made, and the page keeps its extension. Its own Markdown links and images are repaired
too, so `![](plot.png)` may become `![](../plot.png)`.

| Give | 2021/Sleep.md becomes |
|-|-|
| `Rest` | 2021/Rest.md |
| `Archive/2021/Rest` | Archive/2021/Rest.md |
| `Archive/` | Archive/Sleep.md |
| `/Rest` | Rest.md |

Ctrl-T renames a heading in the same way. Renaming Naps to Short naps turns `[[Sleep#Naps]]` into
`[[Sleep#Short naps|Sleep#Naps]]`, and `[a](Sleep.md#naps)` into `[a](Sleep.md#short-naps)`. Typing
in a heading isn't a rename, so the links to it break. The lower pane lists those first, labelled
`broken`.

## Keys

| Key | What it does |
|-|-|
| `[[` | Offers titles and headings. Up and Down choose, Enter or Tab accepts, and Esc closes the list |
| Ctrl-N | Moves into the next link |
| Enter, inside a link | Follows it, and starts the page if it's missing |
| Ctrl-B | Goes back |
| Ctrl-O | Opens or starts a page by its title |
| Tab | Moves between the panes. In the lower one, Enter goes to the sentence, and `l` turns a mention into a link |
| Ctrl-R | Renames the page or files it in a folder, after a preview |
| Ctrl-T | Renames the nearest heading at or above the cursor, after a preview |
| Ctrl-Z, Alt-Z | Undo and redo, in the open page |
| Ctrl-K, Ctrl-U, Ctrl-W, Ctrl-Y | Cut to the line's end, to its start, or a word, and put it back, in any page. Cuts with no other key between them are one cut |
| Alt-Backspace, Ctrl-Backspace, Alt-D | Delete a word, and leave what was cut alone |
| Ctrl-S, Ctrl-Q | Save now, and quit |

Arrows, Home, End, Page Up, Page Down, Ctrl-Home and Ctrl-End move as usual.

## What's proved, and what's only tested

These are **proved**:
- A rename never gives a page another's title, or a heading the name of another in its page.
- No page is moved, folder made or heading renamed until you accept the preview.
- After a page's rename, every link in double brackets keeps its wording and reaches the same page
  and heading, so long as each repair gets written and nothing else changes the notes meanwhile. The
  same is true of the text that's planned for a heading's rename. Both hold because the new text is
  checked on every rename, which is refused if the check fails.
- Of the titles that are found in a note, none is suggested where it overlaps a longer one.
- Your text is only marked as saved once it has been written, and no other page is opened until
  then. A save doesn't replace a change that it finds in the file.

The proofs rely on code that's **only tested**, which lists the notes, finds their links, headings,
code and titles, and decides when two names are the same. Most other things are only tested too,
including that ordinary notes pass a rename's check, that a page's rename keeps Markdown links
working, and that the files end up as planned even after a crash or a full disk. No proof rules out
a crash. The built program is tested on 20,000 notes.

## Known limits

Those that you're likeliest to meet come first.

- Undo is lost when you leave a page, and can't take back a rename or an `l`. In the lower pane,
  Ctrl-Z suspends the program, and `fg` brings it back.
- A rename doesn't repair or warn of `[[Sleep.md]]`, `[[2021/Sleep]]`, `[1]: Sleep.md`, HTML, or a
  link that's wrapped over two lines, on the clipboard or in a hidden file. The same goes for
  symbolic links, and for the targets `/Sleep.md`, `../notes/Sleep.md`, `Sleep.md?x=1` and
  `Sleep.md (title)`.
- Offers go by what's before the cursor, so correcting `[[Slep apnea]]` and pressing Enter can make
  it `[[Sleep]]`.
- Following `[[Sleep.md]]` or `![[p.png]]` starts a page called Sleep.md.md or p.png.md.
- Mentions are suggested in `memory_test.csv`, `#memory`, `$\memory$`, `[Memory][1]` and HTML, which
  linking would break. By two bugs, that also happens in a Markdown link whose wording has brackets
  or an address, and in a mail address whose domain begins with a digit, as `wang@163.com` does.
- By a bug, a title or a sentence that's wrapped in a `>` quotation is cut at the line's end, so a
  shorter title may be suggested. So may one where a curly apostrophe stands for a straight one.
- Filing rewrites whatever looks like a Markdown link, such as `Smith [12](2019)`, or `ops[k](a, b)`
  in code that's only indented.
- A rename adds a column to a table's row that doesn't begin with a bar, or is in a quotation.
- If another program changes a page that has unsaved text, your version is saved as a copy at the
  top of the folder, where its images may not show. By a bug, a private note's copy isn't private.
- Ctrl-T doesn't understand the fragments `#notes-1`, for a repeated heading, or `#ohms-law`, for
  "Ohm’s law", so it neither repairs nor protects them.
- If you move a page back by hand after a crash in its rename, the rename is dropped without a word,
  and the links that were already repaired lead nowhere.
- A lone CR doesn't end a line, so Ctrl-T can take the whole of such a note for its heading.
