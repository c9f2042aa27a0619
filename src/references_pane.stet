// The lower pane, which lists the sentences elsewhere that point at the open page.
import extra/term_ui as ui
import extra/tui { Run, Style }
import ./app { App }
import ./editor_pane
import ./notebook { Page }
import ./outline { Span }
import ./sentences

pub const name = "references"

const source_width: ui.Length = :percent(25)

pub fn show(edit app: App) {
  references = copy app.references
  ui.panel(
    references.size.with_noun("link here", "links here"),
    height: :percent(35),
    padding: (1, 0),
    () => {
      app.selected_reference = ui.list(name, references.size, app.selected_reference, position => {
        reference = references.value[position]
        quote_row(reference.source.value, reference.span, editor_pane.link_style)
      })

      if ui.is_pressed(:escape) { ui.focus(editor_pane.name) }
      if references.value.get(app.selected_reference) is some(reference) {
        if ui.is_pressed(:enter, help: "go there") {
          app.attempt((edit it) => it.visit(reference.source.path, reference.span.start))
          ui.focus(editor_pane.name)
        }
      }
    },
  )
}

// Shows a page's title beside one of its sentences, in which the span has this style.
pub fn quote_row(page: Page, span: Span, style: Style) {
  quote = sentences.quote(page, span)
  ui.row(gap: 2, () => {
    ui.label(page.title, style: Style { bold: true }, width: source_width)
    ui.styled_text(
      [Run { text: quote.before }, Run { text: quote.focus, style }, Run { text: quote.after }],
      width: :fill,
    )
  })
}
