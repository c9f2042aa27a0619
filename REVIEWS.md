# Reviews

Of the bugs below, these are still open: 3 in the first review, and 4, 5 and 6 in the second.

## 2027-01-07, at 6cf3b62

I ran the built program in a terminal, and read the files afterwards. I found three bugs, each on
ordinary text that resembles a link or code.

### Bugs, worst first

**1. A rename silently leaves links broken if they come after certain code.** Sleep.md is open, and
Log.md is:

    - ```sh
      ls
      ```

    See [[Sleep]] and [it](Sleep.md).

    ```sh
    pwd
    ```

Press Ctrl-R, give `Rest` and accept.
- *Right:* the sentence becomes `See [[Rest|Sleep]] and [it](Rest.md).` It's prose between two
  closed blocks, and every link has to reach the same page (SPEC.md, rule 1).
- *Seen:* the lower pane counts "0 links", and the preview says "No link has to change." The page
  becomes Rest.md and Log.md is untouched, so both links lead nowhere.

The same happens if the first block is this one, whose four backticks quote a fence:

    ````
    Open a block with
    ```
    ````

It also happens if Log.md has inline code that's wrapped by hand:

    I ran `make
    all` for [[Sleep]], then `ls`.

NOTES.md's "between backticks" could be stretched to cover these, but in each the link is after the
end of one piece of code and before the start of the next.

**2. Filing a page rewrites its code.** Sleep.md is open, and is:

    ````markdown
    ```js
    ops[k](a, b)
    ```
    ````

    - ```js
      ops[k](a, b)
      ```

    > ```js
    > ops[k](a, b)
    > ```

Press Ctrl-R, give `Archive/` and accept.
- *Right:* Archive/Sleep.md has the same text. What's between two lines of three backticks is code
  and not a link (NOTES.md), and a rename changes no text outside links (rule 2).
- *Seen:* all three become `ops[k](../a, b)`.

So does code in a `~~~` block, or indented by four spaces, which NOTES.md doesn't name as code. The
preview lists such changes, but as links, under "Each sentence will read as it does now." The page
can't be filed without them, and Ctrl-Z can't undo them.

**3. Words inside a Markdown link are offered as mentions, and linking one can destroy that link.**
Sleep.md is open, and Log.md is `[From ann@uni.edu](Old sleep data.md)`. Press Tab and `l`.
- *Right:* there's no mention, since a mention is outside Markdown links, and a target may have
  spaces (NOTES.md). Failing that, linking is refused, since it changes another link.
- *Seen:* a mention is listed, `l` says "Linked in Log.md.", and the file is
  `[From ann@uni.edu](Old [[sleep]] data.md)`, which no longer names Old sleep data.md.

The Sleep in each of these is offered too, and `l` writes `[[[Sleep]] …`:

    [Sleep facts at www.nih.gov](https://www.nih.gov/a)
    Read [Sleep and memory [PDF]](https://a.org/x.pdf).

### For the owner to decide

Each of these follows README.md or NOTES.md, but could hurt. I saw each one.
- **Should filing leave alone what only looks like a link?** It turns `Smith [12](2019)` into
  `Smith [12](../2019)`, and does the same to `$f[n](x)$`, `[sic](my emphasis)`, `[p](~/a.pdf)` and
  `[q](example.org/a)`.
- **Should a rename warn of references that it won't repair?** These break without a word:
  - `[1]: Sleep.md`, and a filed page's own `[1]: p.png` and `<img src="p.png">`
  - a Markdown link whose wording is wrapped over two lines
  - `[a](Sleep.md (title))`, `[a](Sleep.md?x=1)`, `[a](/Sleep.md)` and `[a](../notes/Sleep.md)`
  - a link in a hidden folder's note, and a symbolic link to the page
  - after Ctrl-T, `#ohms-law` for `## Ohm’s law`, since the anchor here keeps the curly apostrophe
- **Should Ctrl-T understand `#notes-1`?** With three `## Notes`, renaming the first leaves it as it
  is, so in a viewer that numbers headings it passes from the second to the third.
- **Should other tables be protected?** A rename adds a plain bar, and so a column, to the rows
  `[[Sleep]] | x` and `> | a | [[Sleep]] |`.
- **Should links be pointed back if a page is moved back by hand after a crash?** I killed a rename
  to Rest, and moved Rest.md back to Sleep.md. The next start dropped the rename with no message,
  and left 16 of 6,000 notes linking to the missing Rest.
- **Should a conflict's copy stay beside its page?** The copy of 2021/Sleep.md goes to the top with
  `![](p.png)` unchanged, so its images are lost from view.
- **Should a mention be offered in a definition or in HTML?** It is in `[1]: Sleep.md` and
  `<img src="sleep.png">`, where brackets would break the reference.

### Tried, with no bug found
- Renames and filings: there and back, 1,100 folders deep, a title of 252 bytes, names with a
  backslash, a line feed or a stray byte, hard links, and a notebook reached by a symbolic link. A
  title of 253 bytes, or a page whose file is gone, is previewed and then fails with no note changed.
- Changes meanwhile: a new link, or a symbolic link in the folder's place, during the preview. The
  open page's file or folder removed or replaced. A notebook open inside another that's open.
- Ending with unsaved text, by Ctrl-C, three signals and closing the terminal.
- 20,000 notes that all link to one heading: its rename takes 10 s. A filing of that page, killed
  midway, was finished at the next start with every file right.
- A 3.6 MB paste, a million mentions, CR LF, control characters, a screen of one cell, and 28,000
  random keys. Beside an embedded image of 2 MB on one line, a key takes about 0.4 s.

Not tried: write-protected or unreadable files, since I ran as root, a full disk, and a disk that
ignores case.

## 2027-01-07, second review, at 43f39b8

The review above was mostly of renames, so this one is of the editor, the offers, saving and the
lower pane. I ran the built program in a terminal, and found six more bugs. No code has changed, so
the three above are still open.

### Bugs, worst first

**1. A page can't be saved again if its copy's name has just been taken, and its text can be lost.**
Sleep.md is open. While you type without a pause of two seconds, another program changes Sleep.md
and adds `Sleep (copy 1).md`, as a sync from a second computer could. The two can be seconds apart.
- *Right:* your text is saved as `Sleep (copy 2).md`, as it is if the first copy was there at the
  start. Nothing that was typed may be lost (NOTES.md, rule 5), and the disk can be written.
- *Seen:* "Not saved: …/Sleep (copy 1).md: it already exists", and still so 20 s later. Ctrl-S
  doesn't help, and the page can't be left. Ctrl-Q prints the text and exits with 1. If the terminal
  is closed instead, what was typed since the last save is in no file.

**2. A line that's being moved to another page is lost if Ctrl-K is pressed twice.** Log.md is open
at its start, and has the lines `First idea.` and `Second idea.` Press Ctrl-K, and again to close up
the empty line. Open Sleep by Ctrl-O, and press Ctrl-Y.
- *Right:* Sleep.md gets `First idea.` README.md says that Ctrl-K cuts to the line's end and Ctrl-Y
  puts that back in any page, and there's rule 5. In a shell or Emacs, cuts in a row are one cut.
- *Seen:* Sleep.md gets only a line break. `First idea.` is in no file, and Ctrl-B and then Ctrl-Z
  don't bring it back.

Two presses of Ctrl-W likewise lose the first word that's cut. And a line that was cut by one Ctrl-K
is lost if you remove a word in the other page by Alt-Backspace, Ctrl-Backspace or Alt-D, which
README.md doesn't list as cuts. Ctrl-Y then puts back that word.

**3. Accepting an offer after clearing a link's title breaks the link.** The pages are Diet, Sleep
and Log, which is open and is `See [[Sleep|my rest]] now.` Press Ctrl-N, and Delete five times. The
titles are offered, so press Enter for Diet.
- *Right:* `See [[Diet|my rest]] now.`, since an offer keeps the link's wording (rule 8). That's what
  you get if you type `Di` first, or if the link names a heading.
- *Seen:* `See [[Diet]]|my rest]] now.` A plain `[[Sleep]]` becomes `[[Diet]]]]`, and
  `[[Sleep\|my rest]]` in a table becomes `[[Diet]]\|my rest]]`.

**4. In a quotation that's wrapped by hand, the shorter title is suggested.** The pages are Memory,
Working memory and Log, which is:

    > The working
    > memory of it.

- *Right:* it's a mention of Working memory, or at least not of Memory. The longest title is
  suggested (SPEC.md, rule 4), and a mention can be wrapped over two lines of a paragraph (NOTES.md).
  Without the `>` marks, that's what happens.
- *Seen:* Working memory has "0 mentions". Memory has one, and `l` writes `> [[memory]] of it.` The
  lower pane shows just `> memory of it.`, which hides the word that would give the mistake away. It
  cuts the sentence of a link in such a quotation in the same way.

**5. The copy of a private note can be read by everyone.** Diary.md has mode 600 and is open, and
the umask is 022. Type a letter, and have another program add to the file within the second.
- *Right:* `Diary (copy 1).md` has mode 600 too, as Diary.md still has after an ordinary save. It
  holds the whole note, and editing goes on there.
- *Seen:* it has mode 644, and nothing says so.

**6. A mail address is offered as a mention if its domain begins with a digit.** Wang.md is open, and
Log.md is `Write to wang@163.com or wang@uni.edu.` Press Tab and `l`.
- *Right:* there's no mention, since a mention is outside addresses (NOTES.md).
- *Seen:* one is listed, and the first address becomes `[[wang]]@163.com`.

### For the owner to decide

I saw each of these too. An owner could have wanted them, but they could hurt.
- **Should undo outlast a look at another page?** Delete a sentence, follow a link and come back by
  Ctrl-B, and Ctrl-Z does nothing.
- **Should Ctrl-Z in the lower pane suspend the program?** It does, so trying to undo an `l` drops you
  into the shell, and starting again says "that folder is open in another window". Unsaved text
  waits until `fg`, or until the shell ends.
- **Should a rename warn of these links?** `[[Sleep.md]]`, `[[2021/Sleep]]` and a link that's wrapped
  over two lines are left, under "No link has to change." A link that has been cut comes back broken.
- **Should following `[[Sleep.md]]` or `![[p.png]]` start a page?** They start Sleep.md.md and
  p.png.md, beside the files that were meant.
- **Should the offers go by a link's whole title?** Correcting `[[Slep apnea]]` leaves Sleep selected
  ahead of Sleep apnea, so Enter, which would otherwise follow the link, makes it `[[Sleep]]`.
- **Should a curly apostrophe match a straight one?** With the pages Disease and Alzheimer's disease,
  `Alzheimer’s disease` is offered as a mention of Disease.
- **Should these be mentions?** Memory is offered in `memory_test.csv`, `#memory`, `memory.org`,
  `$\memory$` and `[Memory][1]`, where brackets would break each one.
- **Should a lone CR end a line?** A note that has only those and begins with a heading is all one
  heading, so Ctrl-T replaces its whole text with the new name. The preview does show that.

### Tried, with no bug found
- Write-protected and unreadable notes and folders, nine cases, with root's privilege to ignore
  modes dropped. In each I typed, renamed, filed, renamed a heading and linked a mention. Each was
  done in full, or failed with a message and changed no file.
- A rename held up by a limit on file size, with typing meanwhile. The next start finished it.
- Undo and redo across an offer, a paste, a cut and a save. A heading and its page renamed and
  renamed back. `l` pressed more times than there are mentions. Several commands in one burst of keys.
- Cutting and deleting at CR LF. The breaks are kept, though Ctrl-K joins two lines only at a plain LF.
- Offers for part of a title in Cyrillic, Greek, Turkish, Korean and Japanese, and with split accents.
- 20,000 notes with 100,000 headings: a key in `[[` takes 50 ms. Opening a page titled R there takes
  1.8 s, as does each `l`. In a page of 5 MB, a key takes 50 ms. One note with 40,000 links to a page
  is repaired in 0.3 s.

Not tried: a disk that's really full, and one that ignores case.
