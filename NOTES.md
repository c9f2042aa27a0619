# Notes

## Rules that must always hold
1. After a rename, every link, a Markdown link included, reaches the same page or heading as before.
2. After a rename, every note reads as it did: each link keeps its wording, and nothing outside the links changes.
3. A rename that would collide with another title is refused, and no file changes until I accept the preview.
4. Where titles overlap in a mention, the longest one is suggested.
5. Nothing that I wrote is lost, whether I typed it here or in another editor. The one accepted limit is that another program's write is lost if it comes in the instant before this one replaces the file.
6. A rename that's cut short by a crash or a full disk either hasn't begun or gets finished. The one exception is if both names are saved over just after a crash: the rename is then dropped, and both files stay.
7. A rename never adds a column to a table's row that begins with a bar.
8. Accepting an offer that names only a page, with the cursor in a link's title, keeps that link's heading and wording.

## Other rules
**Pages**
- The notes are the `.md` and `.txt` files in the folder and its subfolders. Hidden files and symbolic links aren't notes.
- Titles and headings are compared without regard to case, spacing or how an accent is encoded.
- If several files have one title, links reach the first by path.
- A new title can't be blank, begin with a dot, end in a backslash, or have `[`, `]`, `|`, `#`, a backtick, `/` or a control character. A file that's already named so can be opened and renamed, but isn't offered or suggested as a link.
- The program opens on the note that was changed last, and starts Home.md in a folder that has none.
- A new page is a `.md` file at the top of the folder. If the link that started it names a heading, it begins with that heading.
- No page is started under the title of a note that can't be read. The titles in a subfolder that can't be read aren't known, so they count as free.
- A file that isn't UTF-8 is read-only. It's shown as UTF-16 if it has that byte-order mark, and otherwise each byte that isn't UTF-8 is read as Windows-1252.
- Only one copy of the program can have a folder open.

**Links and mentions**
- A link is on one line. Brackets between backticks, or between two lines of three backticks, are code and not links.
- Inside a link, on any line, `\|` means the same as `|`. A bar keeps its spelling through a rename or an accepted offer, unless a rename makes the wording needless. If a heading ends in a backslash, a space is put between that and a plain bar.
- An offer that names a heading replaces a link's title and its heading. One that names only a page keeps the heading even if that page lacks it.
- A heading is a line that begins with one to six `#` and a space. A link reaches the first heading of its name, and opens the top of the page if there's none.
- The lower pane has a row for each link from another page, and then one for each mention. It cuts a sentence 400 bytes from the link or mention.
- A mention is whole words, in any case, outside links, code, Markdown links and addresses (which have `://`, `www.`, `a.org/` or `a@b`). In scripts that have no spaces, it can begin at any character.
- The longest title is the one with the most characters, counted as titles are compared, so ß is two. Of two that are as long, the earlier is suggested.
- A mention can be wrapped over two lines of a paragraph, and linking it joins them.
- Linking a mention is refused if that would change the note's other links, headings or words, or if a change elsewhere means that it's no longer suggested.

**Saving**
- If the open page's file was changed elsewhere while it had unsaved text, or is write-protected, the text is saved as "Title (copy 1).md", at the top of the folder, and editing goes on there. A title that's too long for that is shortened.
- A change elsewhere that keeps a file's size and time doesn't show up until a rename is planned, which reads every file. A save doesn't overwrite it.
- If the open page's file is removed, the page stays on the screen, and an edit writes it again.
- A page that can't be saved can't be left. On quitting, it's printed, and the exit code is 1.
- A note with CR LF line breaks keeps them, and a byte-order mark stays at the start of its file.

**Renaming**
- The file keeps its folder and its extension. A change of case alone changes only Markdown links.
- A bar that a rename adds is `\|` if the line begins with `|`, spaces and tabs aside, and otherwise `|`.
- A Markdown link is `[wording](target)`, on one line and outside code. Its wording may hold brackets in pairs, so `[[1]](a.md)` is a link of each kind, and a backslash hides a bracket. Its target may have spaces, parentheses in pairs, angle brackets, a `#fragment` and a quoted title, but not `[[` or `](`.
- A target names a file if it's exactly that file's path from its own note's folder, once `./`, `../` and percent escapes are worked out. A `%` that begins no escape stands for itself. A web address, a path that begins with `/`, and one that leaves the notebook's folder on its way, name none.
- Only the file's name in a target is rewritten. In the new name, ASCII other than letters, digits and `-._~` is percent-encoded.
- A Markdown link in a heading is part of that heading's name. It's repaired, but the rename is refused if a link names that heading as it is or as it would be, since rule 1 would be broken.
- A rename is refused if links are waiting for the new title, or a Markdown link already names the new file. The message names the note.
- A rename is refused if any note can't be read, or if one whose links have to change is read-only.
- A rename leaves a first line such as `# Old title` alone.
- If the affected notes change during the preview, it's shown again.
- A rename under way is recorded in `.rename.json`. If it's held up, it's tried again every two seconds and at the next start, and until then no link can be followed and no page started. It's dropped if the file is moved back by hand, and links that were already repaired stay so.
- A rename can't be undone by a key, and it clears the open page's undo history. Renaming back points the links at the old title again.
- A link in text that has been cut isn't repaired, so Ctrl-Y puts it back as it was.
- Editing a heading isn't a rename, so links to its old name turn red.
