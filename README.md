# Notes That Link Themselves

A full-screen editor for a folder of `.md` and `.txt` notes. It completes links as you type, lists
what points at the open page, and repairs every link when you rename one.

    stet build
    cp -r demo tmp/demo
    tmp/main tmp/demo

Pass your own folder in place of the demo. A page's title is its file's name. What you type is saved
within a second, and changes from other programs show up when you pause.

## Links

| Write | It reaches | It reads as |
|-|-|-|
| `[[Sleep]]` | Sleep.md | Sleep |
| `[[Sleep#Naps]]` | the heading `## Naps` there | Sleep#Naps |
| `[[#Naps]]` | that heading in this page | #Naps |
| `[[Sleep\|rest]]` | Sleep.md | rest |

A link shows its brackets only while the cursor is on it, and is red if it leads nowhere. Renaming
Sleep to Rest turns `[[Sleep]]` into `[[Rest|Sleep]]`, so the sentence reads as it did.

## Keys

| Key | What it does |
|-|-|
| `[[` | Offers titles and headings. Up and Down choose, Enter or Tab accepts, Esc closes |
| Ctrl-N | Moves into the next link |
| Enter, inside a link | Follows it, and starts the page if it's missing |
| Ctrl-B | Goes back |
| Ctrl-O | Opens or starts a page by its title |
| Tab | Moves between the panes. In the lower one, Enter goes to the sentence, and `l` turns a mention into a link |
| Ctrl-R | Renames the page, after a preview |
| Ctrl-Z, Alt-Z | Undo and redo, in the open page |
| Ctrl-K, Ctrl-U, Ctrl-W, Ctrl-Y | Cut to the line's end, to its start, or a word, and put it back |
| Ctrl-S, Ctrl-Q | Save now, and quit |

Arrows, Home, End, Page Up, Page Down, Ctrl-Home and Ctrl-End move as usual.

## What's proved, and what's tested

**Proved**
- No rename is planned if another page in the notebook has the new title. Comparing titles, and
  accepting a title that's free, are only tested.
- Of the titles that were found overlapping in a mention, a shorter one is never suggested, and one
  that's longer than all its rivals always is. Finding and grouping them is only tested.
- The program never removes a note's file. It writes one only by reading it first, or under a name
  that's free. That it then keeps another editor's changes is only tested.
- The step that puts another page in the editor is never reached while the open one is marked as
  unsaved. That the mark is cleared only by a real save is only tested.
- A page's file is moved only after the rename has been recorded on disk.

**Checked on every rename.** Each repaired note is read back before it's written. It must have the
same wording, headings and links, apart from the new title in the links to the renamed page. That
check shares the program's reader of links, which is only tested.

**Only tested**
- Every link reaches the same page or heading after a rename, and nothing outside the links changes
  (generated notebooks and renames, against a model).
- No file changes until a preview is accepted.
- A rename is made in full or not at all, under simulated kills, power cuts and disk failures.
- Editing, completion, the lower pane and the screen, also with random keys.
- A notebook of 20,000 notes, in the built program. It opens in about half a second, and a rename
  that updates 2,000 of them takes under a second on a fast disk.
