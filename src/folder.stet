// The notebook's folder on disk, and what it held when it was last read.
part journal, moving

import io
import json { Json }
import tasks
import ./notebook { Notebook, Page }
import ./rename { HeadingRepair, OwnLinks, PageRepair, Placement, Plan, Refusal, Repair }
import ./titles

pub type Folder {
  root: Path,
  pub readonly book: Frozen<Notebook>,
  // A failure for each note or subfolder that couldn't be read.
  pub readonly unreadable: List<io.Error> = [],
  // A rename that has begun and has yet to be finished.
  pub readonly unfinished: Unfinished? = none,
  // Each file's size and time when it was read, so that it's read again only if it has changed.
  stamps: Frozen<Map<Text, io.Stat>> = Frozen.of(Map()),
}

pub fn Folder.open(root: Path) -> Folder {
  var folder = Folder { root, book: Frozen.of(Notebook.new([])), unfinished: read_journal(root) }
  _ = folder.refresh()
  folder
}

// Catches up with what other programs have done, and returns whether any page has changed.
pub fn Folder.refresh(edit self) -> Bool {
  var unreadable = List<io.Error>()
  entries = io.walk(@root, below => not titles.is_hidden(below), (_, e) => unreadable.push(e))

  var pages = List<Frozen<Page>>(), stamps = Map<Text, io.Stat>(), has_changed = false
  for entry in entries {
    if entry.stat.kind is not :file or not titles.is_note(entry.name) { continue }
    known = @book.at(entry.name)
    if known is some(page) and @stamps.get(entry.name) == entry.stat {
      pages.push(page)
    } else {
      contents = io.read(entry.path) catch e {
        if e.reason is not :missing { unreadable.push(e) }
        continue
      }

      page = if known is some(same) and same.text.bytes == contents and not same.is_read_only {
        copy same
      } else {
        Frozen.of(Page.from_file(entry.name, contents))
      }

      if known != page { has_changed = true }
      pages.push(page)
    }

    stamps[entry.name] = entry.stat
  }

  if pages.size != @book.pages.size { has_changed = true }
  if has_changed { @book = Frozen.of(Notebook.new(pages)) }
  @stamps = Frozen.of(stamps)
  @unreadable = unreadable
  has_changed
}

// Makes the next refresh read every file, since an edit can leave a file's size and time alone.
pub fn Folder.forget_stamps(edit self) { @stamps = Frozen.of(Map()) }

// Returns the page whose file was changed last, or none if there are no pages.
pub fn Folder.newest_page(self) -> Frozen<Page>? {
  newest = try @stamps.entry_list().max_by(entry => entry.value.modified)
  @book.at(newest.key)
}

// Returns the failure to read a note of this title, whose links a new page might take.
pub fn Folder.unreadable_titled(self, title: Str) -> io.Error? {
  @unreadable.first_where(e => {
    name = titles.FileName.of(e.path)
    titles.is_note(name.title + name.extension) and titles.key(name.title) == titles.key(title)
  })
}

fn Folder.locate(self, path: Str) -> Path {
  @root.inside(path) else panic("a page's path is below its folder")
}

// Starts a page at the top of the folder. It fails if the file is already there.
pub fn Folder.create(edit self, title: Str, text: Str) -> Frozen<Page> {
  require not title.has('/') and not title.has(0)
  claim if succeeds { result.text == text }
  claim if succeeds {
    any io.save_new(file, bytes, _) returned _ {
      (old @root).inside(result.path) == file and bytes == text.bytes
    }
  }

  path = "{title}{titles.new_extension}"
  io.save_new(@locate(path), text)
  @remember(path, text)
}

// Starts another version of the page that has this title, under the first copy's title that's free.
pub fn Folder.create_copy(edit self, title: Str, text: Str) -> Frozen<Page> {
  claim if succeeds { result.text == text }

  // This look isn't kept, so that the caller's next refresh still reports what has changed.
  var now = copy self, number = 0
  _ = now.refresh()
  loop {
    number += 1
    spare = titles.for_copy(title, number)
    if now.book.titled(spare) is none and now.unreadable_titled(spare) is none {
      // The name may belong to something that isn't a note, or have been taken since that look.
      return @create(spare, text) catch io.Error { reason: :exists, .. } { continue }
    }
  }
}

// Gives a page new text. It fails with :changed if the file holds anything but the old text or the
// new, and writes the file again if it has been removed.
pub fn Folder.save(edit self, page: Page, text: Str) {
  // It only succeeds if the page's file was updated, and it writes in no other way.
  claim if succeeds { io.update returned _ }
  claim before io.update(path, _, _, _) { (old @root).inside(page.path) == path }
  claim io.update.calls.size <= 1
  claim never uses files except [io.update]
  claim if fails { identical(@book, old @book) }

  file = @locate(page.path)
  io.update(file, contents => {
    // It writes the text, unless that would replace what another editor wrote.
    claim if succeeds { result == text.bytes }
    claim succeeds == (contents is none or contents == page.text.bytes or contents == text.bytes)

    if contents is some(bytes) and bytes != page.text.bytes and bytes != text.bytes {
      fail io.error(file, :changed)
    }

    copy text.bytes
  })

  _ = @remember(page.path, text)
}

// Records what this program has just written.
fn Folder.remember(edit self, path: Str, text: Str) -> Frozen<Page> {
  claim result.text == text

  written = Frozen.of(Page.new(path, text))
  @book = Frozen.of(Notebook.new(@book.pages.filter(page => page.path != path) + [written]))
  @stamps.edit_value(stamps => _ = stamps.swap_remove(path))
  written
}
