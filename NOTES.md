# Notes

## Open questions
None.

## Rules that must always hold
1. After a rename or a filing, every link outside code, a Markdown link included, keeps its wording and reaches the same page and heading as before, or still reaches none. That leaves out the forms of link that README.md's known limits list. And Ctrl-R doesn't protect a fragment that reaches a heading by the target of a Markdown link in it, as `#on-itsleepmd` reaches `## On [it](Sleep.md)`.
2. Outside the links, a page's rename or filing changes no text, so no code, and a heading's changes the words of that one heading and nothing else, even if it's cut short and finished later. The limit is that whatever has the form of a Markdown link is taken for one, even in code that's only indented.
3. A rename that would collide with another title, or with another heading in the page, is refused. No file changes and no folder is made until I accept the preview.
4. Where titles overlap in a mention, the longest one is suggested. The limit is that a longer title isn't found if it's wrapped over two lines of a `>` quotation, or spelled with another kind of apostrophe.
5. Nothing that I wrote is lost, whether I typed it here or in another editor. While the disk can be written, what I type gets saved, whatever other programs have added to the folder. The limit is that another program's write is lost if it comes in the instant before this one replaces the file.
6. A rename that's cut short by a crash or a full disk either hasn't begun or gets finished, and keeps any edits made meanwhile. There are three limits. If the page is moved back by hand, the rename is dropped, and links that were already repaired stay so. If both of a page's names are saved over just after a crash, it's dropped too, and both files stay. And if a crash comes in the instant around the write of a renamed heading, and a heading with the other of its two names is added directly above it before the next start, the added one gets its links.
7. A rename never adds a column to a table's row. The limit is that the row's line has to begin with a bar, spaces and tabs aside. A bar that a rename adds is `\|` there, and `|` anywhere else.
8. Accepting an offer that names only a page, with the cursor in a link's title, keeps that link's heading and wording, even if the title has been cleared or that page lacks the heading.
9. A page is never filed outside the notebook, or where it would stop being a note.
10. Ctrl-Y puts back all that my last run of cuts took, in any page, in the order that it had.

## Other rules
**Pages**
- Notes may be in subfolders. Hidden files and symbolic links aren't notes.
- Titles and headings are compared without regard to case, spacing or how an accent is encoded.
- A new title can't be blank, begin with a dot, end in a backslash, or have `[`, `]`, `|`, `#`, a backtick, `/` or a control character. A file that's already named so can be opened and renamed, but isn't offered or suggested as a link.
- A new title is too long if its file's name, with the extension, would have more than 255 bytes. So is a folder's name of more than 255.
- The program opens on the note that was changed last, and starts Home.md in a folder that has none.
- A new page is a `.md` file at the top of the folder. If the link that started it names a heading, it begins with that heading.
- No page is started under the title of a note that can't be read. The titles in a subfolder that can't be read aren't known, so they count as free.
- A file that isn't UTF-8 is read-only. It's shown as UTF-16 if it has that byte-order mark, and otherwise each byte that isn't UTF-8 is read as Windows-1252.
- Only one copy of the program can have a folder open.

**Links and mentions**
- A link of either kind is on one line.
- Inside a link, on any line, `\|` means the same as `|`. A bar keeps its spelling through a rename or an accepted offer, unless a rename makes the wording needless. If a heading ends in a backslash, a space is put between that and a plain bar.
- An offer that names a heading replaces a link's title and its heading.
- A heading is a line that begins with one to six `#` and a space. A link to a heading that its page lacks opens the top of that page.
- The lower pane has a row for each link from another page, and then one for each mention. It cuts a sentence 400 bytes from the link or mention.
- A broken link's row names the missing heading, and the count reads like "3 links (1 broken), 2 mentions". This follows my edits within two seconds, even if they can't be saved.
- A mention is whole words, in any case, outside links, code, Markdown links and addresses (which have `://`, `www.`, `a.org/` or `a@b`), apart from the bugs that README.md lists. In scripts that have no spaces, it can begin at any character.
- A title that's followed directly by a dot and an ASCII letter or digit, as in `sleep.csv`, isn't a mention. A shorter title that overlaps it isn't suggested in its place.
- The longest title is the one with the most characters, counted as titles are compared, so ß is two. Of two that are as long, the earlier is suggested.
- A mention or a quoted sentence can be wrapped over lines, and linking a mention joins them. It doesn't run past a blank line, a heading or a fence, or into a line whose first word is a list marker, `>` or `|`.
- Linking a mention is refused if that would change the note's other links, headings or words, or if a change elsewhere means that it's no longer suggested.

**Code**
- A block opens at a line that, after any indentation, `>` marks and list markers, begins with three or more backticks or tildes. Backticks open no block if another follows later on that line. A list marker is `-`, `*`, `+`, or a number and `.` or `)`, before a space or the line's end.
- It ends at the next line, quoted to the same depth, that holds only one run of as many or more of that character, spaces aside. An opening that's never closed makes no block.
- Inline code runs to the next run of as many backticks. It can be wrapped over lines, but never past its paragraph, heading, list item or table row.
- For inline code, a paragraph ends at a line that has a list marker, or more `>` marks than its first line. It also ends on either side of a line that, after those, is blank, a heading, a row, an opening even if that's never closed, or has only `-`, `=`, `*` and `_`.
- For this, a row is a line that begins with a bar, or any line of a table that has a divider such as `--|--`, from the line above that to where a paragraph would end.

**Cutting**
- Any other key or a paste ends a run of cuts, even Ctrl-S or Tab, and the next cut replaces it. A pause doesn't.
- A cut that takes nothing, as at the end of the page or in a read-only one, neither replaces the last cut nor ends a run.

**Saving**
- If the open page's file was changed elsewhere while it had unsaved text, or is write-protected, the text is saved as "Title (copy 1).md", and editing goes on there. A title that's too long for that is shortened. The same goes if something else, such as a folder, has taken the place of the file or of its folder.
- The copy gets the first number that's free at that moment. It isn't free if a note in any folder has that title, even one that can't be read, or if anything else has that file's name.
- A change elsewhere that keeps a file's size and time doesn't show up until a rename is planned, which reads every file. A save doesn't overwrite it.
- If the open page's file is removed, the page stays on the screen, and an edit writes it again.
- A page that can't be saved can't be left. On quitting, it's printed, and the exit code is 1.
- A note with CR LF line breaks keeps them, and a byte-order mark stays at the start of its file.

**Renaming**
- A change of a title's case alone changes only Markdown links.
- A Markdown link is `[wording](target)`. Its wording may hold brackets in pairs, so `[[1]](a.md)` is a link of each kind, and a backslash hides a bracket. Its target may have spaces, parentheses in pairs, angle brackets, a `#fragment` and a quoted title, but not `[[` or `](`.
- A target names a file if it's exactly that file's path from its own note's folder, once `./`, `../` and percent escapes are worked out. A `%` that begins no escape stands for itself. A web address, a path that begins with `/`, and one that leaves the notebook's folder on its way, name none.
- If the page stays in its folder, only the file's name in a target is rewritten. In a new name, of a file or a folder, ASCII other than letters, digits and `-._~` is percent-encoded.
- A Markdown link in a heading is part of that heading's name. It's repaired, but a page's rename is refused if a link in double brackets names that heading as it is or as it would be, since rule 1 would be broken.
- A page's rename is refused if links are waiting for the new title, or a Markdown link already names the new file. The message names the note.
- A rename or a filing is refused if the new path is too long for the system to open.
- A rename is refused if any note can't be read, or if one whose links have to change is read-only.
- If the affected notes change during the preview, it's shown again.
- A rename under way is recorded in `.rename.json`. If it's held up, it's tried again every two seconds and at the next start, and until then no link can be followed and no page started.
- A rename clears the open page's undo history. Renaming back points the links at the old name again.

**Filing a page**
- In the name that Ctrl-R is given, what follows the last `/` is the title. If nothing does, the title stays, even if it wouldn't do as a new one.
- Space around a folder's name is dropped, and space inside it is kept. Case counts, so on a disk that ignores case, another spelling of a folder that's there is refused.
- It's refused if a folder's name is blank, begins with a dot or has a control character, or if a file or a symbolic link is in that folder's place. It's refused as unchanged only if the title and the folder both are.
- A page may be filed when another file has its title, since keeping a title isn't colliding with one (rule 3). That's refused only if the new path is taken, or if links name that title and would reach the other file, or the reverse.
- The preview shows both paths, and says if a folder will be made. It's shown again if that changes.
- No folder is removed, whether it's left empty or the move then fails.
- A Markdown link to the page gets the shortest path from its own note.
- The page's own Markdown links and images go on naming what they did, even if that's missing, isn't a note or is outside the notebook. Only the start of such a path is rewritten. It gets an extra `./` if it would read as something else, or as another of the page's paths that has to change.
- A target that begins with `/`, `www.` or a scheme such as `mailto:` is left alone, unless it names a note from the old folder or the new one.
- A power cut during the move can leave the one file under both paths. The old one is then removed at the next start. If the new one has been saved over by then, it's taken for a copy, so the rename counts as not begun and both files stay.
- The page's own links are repaired straight after the move. If that's cut short, the targets that are still spelled as they were are repaired later, and any others that were written meanwhile are left.

**Renaming a heading**
- Ctrl-T says so if there's no heading at or above the cursor. It starts from the heading's name, which leaves out any brackets, backticks and bars, and previews its line and each affected sentence.
- The heading's level, closing marks and the space around its words stay. The cursor stays in that section, by the same text unless that's replaced.
- Each link in double brackets that reaches the heading gets the new name, and keeps its spelling of the title. A change of case alone changes none of them, and nor does renaming a heading that repeats an earlier one.
- A text's anchor is that text in lower case, with each space made `-`, and other ASCII left out unless it's a letter, a digit, `-` or `_`. A heading's anchor is that of its name.
- A Markdown link's fragment reaches the first heading in its file that has the same anchor as it has, once its percent escapes are worked out. An empty anchor reaches none, and a link with no path names its own note. If a rename changes that heading's anchor, the fragment is replaced by the new anchor.
- The new name has its spacing tidied. It can't be blank or unchanged, end in a backslash, have `[`, `]`, `|`, a backtick or a control character, or read back as another name, as `Subject #` would in a heading that has no closing marks.
- It's refused if the heading's line holds a link of either kind, or if the page is read-only or its file has been removed.
- It's refused if any link of either kind would reach another heading than before, or reach one where it had reached none, or the reverse. The message names the note.
- If another program changes the page while the dialog is open, the same heading is renamed wherever it now is. That's refused if a heading of its name has been added or removed.
- The page is written first, with its own links, and finishing a rename later only changes links. Any link to the old name that was written meanwhile is repaired too, unless it's in the page and that still has a heading of that name.
- If the heading gets its old name back while a rename is unfinished, as when another editor saves an old copy, the links that were already repaired are pointed back at it.
