# Reviews

## 2027-01-07, at 6cf3b62

I ran the built program in a terminal, and read the files afterwards. I found three bugs, each on
ordinary text that resembles a link or code.

### Bugs, worst first

**1. A rename silently leaves links broken if they come after certain code.** Sleep.md is open, and
Log.md is:

    - ```sh
      ls
      ```

    See [[Sleep]] and [it](Sleep.md).

    ```sh
    pwd
    ```

Press Ctrl-R, give `Rest` and accept.
- *Right:* the sentence becomes `See [[Rest|Sleep]] and [it](Rest.md).` It's prose between two
  closed blocks, and every link has to reach the same page (SPEC.md, rule 1).
- *Seen:* the lower pane counts "0 links", and the preview says "No link has to change." The page
  becomes Rest.md and Log.md is untouched, so both links lead nowhere.

The same happens if the first block is this one, whose four backticks quote a fence:

    ````
    Open a block with
    ```
    ````

It also happens if Log.md has inline code that's wrapped by hand:

    I ran `make
    all` for [[Sleep]], then `ls`.

NOTES.md's "between backticks" could be stretched to cover these, but in each the link is after the
end of one piece of code and before the start of the next.

**2. Filing a page rewrites its code.** Sleep.md is open, and is:

    ````markdown
    ```js
    ops[k](a, b)
    ```
    ````

    - ```js
      ops[k](a, b)
      ```

    > ```js
    > ops[k](a, b)
    > ```

Press Ctrl-R, give `Archive/` and accept.
- *Right:* Archive/Sleep.md has the same text. What's between two lines of three backticks is code
  and not a link (NOTES.md), and a rename changes no text outside links (rule 2).
- *Seen:* all three become `ops[k](../a, b)`.

So does code in a `~~~` block, or indented by four spaces, which NOTES.md doesn't name as code. The
preview lists such changes, but as links, under "Each sentence will read as it does now." The page
can't be filed without them, and Ctrl-Z can't undo them.

**3. Words inside a Markdown link are offered as mentions, and linking one can destroy that link.**
Sleep.md is open, and Log.md is `[From ann@uni.edu](Old sleep data.md)`. Press Tab and `l`.
- *Right:* there's no mention, since a mention is outside Markdown links, and a target may have
  spaces (NOTES.md). Failing that, linking is refused, since it changes another link.
- *Seen:* a mention is listed, `l` says "Linked in Log.md.", and the file is
  `[From ann@uni.edu](Old [[sleep]] data.md)`, which no longer names Old sleep data.md.

The Sleep in each of these is offered too, and `l` writes `[[[Sleep]] …`:

    [Sleep facts at www.nih.gov](https://www.nih.gov/a)
    Read [Sleep and memory [PDF]](https://a.org/x.pdf).

### For the owner to decide

Each of these follows README.md or NOTES.md, but could hurt. I saw each one.
- **Should filing leave alone what only looks like a link?** It turns `Smith [12](2019)` into
  `Smith [12](../2019)`, and does the same to `$f[n](x)$`, `[sic](my emphasis)`, `[p](~/a.pdf)` and
  `[q](example.org/a)`.
- **Should a rename warn of references that it won't repair?** These break without a word:
  - `[1]: Sleep.md`, and a filed page's own `[1]: p.png` and `<img src="p.png">`
  - a Markdown link whose wording is wrapped over two lines
  - `[a](Sleep.md (title))`, `[a](Sleep.md?x=1)`, `[a](/Sleep.md)` and `[a](../notes/Sleep.md)`
  - a link in a hidden folder's note, and a symbolic link to the page
  - after Ctrl-T, `#ohms-law` for `## Ohm’s law`, since the anchor here keeps the curly apostrophe
- **Should Ctrl-T understand `#notes-1`?** With three `## Notes`, renaming the first leaves it as it
  is, so in a viewer that numbers headings it passes from the second to the third.
- **Should other tables be protected?** A rename adds a plain bar, and so a column, to the rows
  `[[Sleep]] | x` and `> | a | [[Sleep]] |`.
- **Should links be pointed back if a page is moved back by hand after a crash?** I killed a rename
  to Rest, and moved Rest.md back to Sleep.md. The next start dropped the rename with no message,
  and left 16 of 6,000 notes linking to the missing Rest.
- **Should a conflict's copy stay beside its page?** The copy of 2021/Sleep.md goes to the top with
  `![](p.png)` unchanged, so its images are lost from view.
- **Should a mention be offered in a definition or in HTML?** It is in `[1]: Sleep.md` and
  `<img src="sleep.png">`, where brackets would break the reference.

### Tried, with no bug found
- Renames and filings: there and back, 1,100 folders deep, a title of 252 bytes, names with a
  backslash, a line feed or a stray byte, hard links, and a notebook reached by a symbolic link. A
  title of 253 bytes, or a page whose file is gone, is previewed and then fails with no note changed.
- Changes meanwhile: a new link, or a symbolic link in the folder's place, during the preview. The
  open page's file or folder removed or replaced. A notebook open inside another that's open.
- Ending with unsaved text, by Ctrl-C, three signals and closing the terminal.
- 20,000 notes that all link to one heading: its rename takes 10 s. A filing of that page, killed
  midway, was finished at the next start with every file right.
- A 3.6 MB paste, a million mentions, CR LF, control characters, a screen of one cell, and 28,000
  random keys. Beside an embedded image of 2 MB on one line, a key takes about 0.4 s.

Not tried: write-protected or unreadable files, since I ran as root, a full disk, and a disk that
ignores case.
