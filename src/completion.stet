// Offers titles and headings for a link that's being typed.
import ./links { Inside, Link, target_before }
import ./notebook { Notebook, Page }
import ./outline { Span, closing_brackets, line_start }
import ./search
import ./titles

const target_stop = ascii_set("[]|")

// `target` is what goes between the brackets. It's new if there's no such page or heading yet.
pub data Offer { target: Text, is_new: Bool = false }

pub type Offers = List<Offer> where it.size > 0

pub data Completion {
  // The text that an offer replaces, which begins after the opening brackets.
  replaced: Span,
  // Whether the link has its closing brackets already.
  is_closed: Bool,
  // The link's # and heading, if the cursor is before them. An offer that names none keeps them.
  heading: Text,
  // The bar that comes next, as it's written.
  bar: Text?,
  offers: Frozen<Offers>,
  selected: Size = 0,
}

// Returns the offers for the link that's being typed at the cursor, if there are any.
pub fn Completion.at(book: Notebook, page: Page, cursor: Size) -> Completion? {
  (_, after_brackets) = page.text[line_start(page.text, cursor)..cursor].cut_last_text("[[")
  query = try after_brackets
  start = cursor - query.size
  if query.find_in(target_stop) is not none or page.outline.is_code(start - 1) { return none }

  // The outline can't tell this, since it leaves out a link whose target has been cleared.
  closing = closing_brackets(page.text, cursor)
  inside = Inside.of(page.text[start..closing else cursor])
  replaced = Span { start, end: start + inside.target.size }
  if cursor > replaced.end { return none }  // It's in the middle of an escaped bar.

  heading = if query.has('#') { "" } else { inside.target[inside.target.find_or_end('#')..] }
  offers = try Offers.of(offers_for(book, page, query))
  is_closed = closing is not none
  Completion { replaced, is_closed, heading, bar: inside.bar, offers: Frozen.of(offers) }
}

// Moves the selection, going round at either end.
pub fn Completion.select_next(edit self, step: Int) {
  @selected = (@selected + step).floor_mod(@offers.size)
}

// Returns the text to put in place of `replaced`.
pub fn Completion.choice(self) -> Text {
  offered = @offers.value[@selected].target
  target = if offered.has('#') { offered } else { offered + @heading }
  target_before(target, @bar) + if @is_closed { "" } else { "]]" }
}

fn offers_for(book: Notebook, source: Page, query: Str) -> List<Offer> {
  var offers = existing_targets(book, source, query).map(target => Offer { target })
  typed = titles.tidy(query)
  (title, _) = typed.cut('#')
  exists = Link.read(typed) is some(link) and book.reach(source, link) is :place(..)
  if not exists and titles.is_linkable(title) and not typed.ends_with("#") {
    offers.push(Offer { target: typed, is_new: true })
  }

  offers
}

fn existing_targets(book: Notebook, source: Page, query: Str) -> List<Text> {
  (title, heading) = query.cut('#')
  if heading is some(part) {
    if title.is_blank() {
      return matching(heading_names(source), part).map(name => "#{name}")
    }

    if book.titled(title) is some(page) {
      names = if page.path == source.path {
        heading_names(source)
      } else {
        heading_names(page.value)
      }

      return matching(names, part).map(name => "{page.title}#{name}")
    }
  }

  pages = book.linkable_pages()
  found = matching(pages.map(page => copy page.title), query)
  if query.is_blank() { return found }
  found + matching(pages.flat_map(page => heading_targets(page.value)), query)
}

fn matching(names: [Text], query: Str) -> List<Text> {
  search.ranked(names, query).map(position => copy names[position])
}

// A link can only reach the first heading that has a name, so the others are left out.
fn heading_names(page: Page) -> List<Text> {
  var seen = Set<Text>(), names = List<Text>()
  for heading in page.outline.headings {
    if seen.add(titles.key(heading.name)) { names.push(heading.name) }
  }

  names
}

// A heading that repeats the title would only crowd the list.
fn heading_targets(page: Page) -> List<Text> {
  heading_names(page).filter(name => name != page.title).map(name => "{page.title}#{name}")
}
