// The dialog that opens a page, or starts one, by its title.
import extra/term_ui as ui
import extra/tui { Style }
import ./app { App }
import ./notebook { Notebook, Page }
import ./search
import ./titles

pub type Picker { query: Text = "", matches: Frozen<List<Frozen<Page>>>, selected: Size = 0 }

pub fn Picker.new(book: Notebook, query: Str = "") -> Picker {
  positions = search.ranked(book.pages.map(page => copy page.title), query)
  Picker { query, matches: Frozen.of(positions.map(position => copy book.pages[position])) }
}

// Returns false once the dialog has closed.
pub fn Picker.show(edit self, edit app: App) -> Bool {
  var is_open = true
  ui.dialog("open", "Open a page", width: :percent(70), height: :percent(70), () => {
    is_chosen = ui.text_input("title", edit @query, placeholder: "Type part of a title")
    if ui.has_changed("query", @query) { self = Picker.new(app.folder.book.value, @query) }

    title = titles.tidy(@query)
    is_new = not title.is_empty() and app.folder.book.titled(title) is none
    count = @matches.size + if is_new { 1 } else { 0 }
    @selected = ui.list("pages", count, @selected, takes_focus: false, position => {
      if @matches.value.get(position) is some(page) {
        page_row(page.value)
      } else {
        ui.label("{title} (new)")
      }
    })

    if is_chosen and count > 0 {
      chosen = @matches.value.get(@selected)
      app.attempt((edit it) => if chosen is some(page) {
        it.visit(page.path, 0)
      } else {
        it.open_title(title)
      })

      is_open = false
    }

    if ui.is_pressed(:escape, help: "close") { is_open = false }
  })

  is_open
}

// The folder tells apart two pages that have one title.
fn page_row(page: Page) {
  ui.row(gap: 2, () => {
    ui.label(page.title)
    ui.label(titles.FileName.of(page.path).folder, style: Style { dim: true })
  })
}
