// The lower pane, which lists the sentences elsewhere that link to the open page or mention it.
import extra/term_ui as ui
import extra/tui { Run, Style }
import ./app { App }
import ./editor_pane
import ./notebook { Page }
import ./outline { Span }
import ./references { Reference }
import ./sentences

pub const name = "references"

pub const source_width: ui.Length = :percent(25)

const mention_style = Style { color: :yellow, italic: true }

pub fn show(edit app: App) {
  found = copy app.references
  ui.panel(title(found.value), height: :percent(35), padding: (1, 0), () => {
    app.selected_reference = ui.list(name, found.size, app.selected_reference, position => {
      reference = found.value[position]
      ui.row(gap: 1, () => {
        ui.label(reference.kind.name, style: Style { dim: true }, width: :fixed(7))
        style = match reference.kind {
          :broken => editor_pane.missing_link_style
          :link => editor_pane.link_style
          :mention => mention_style
        }

        remark = reference.missing_heading().map(heading => "(no #{heading}) ") else ""
        quote_row(reference.source.value, reference.span, style, remark)
      })
    })

    if found.value.get(app.selected_reference) is some(reference) {
      reference_keys(edit app, reference)
    }

    if ui.is_pressed(:escape) { ui.focus(editor_pane.name) }
  })
}

fn title(found: [Reference]) -> Text {
  links = found.count(reference => reference.kind is not :mention)
  broken = found.count(reference => reference.kind is :broken)
  remark = if broken == 0 { "" } else { " ({broken.with_commas()} broken)" }
  "Points here: {links.with_noun("link", "links")}{remark}, {(found.size - links).with_noun("mention", "mentions")}"
}

fn reference_keys(edit app: App, reference: Reference) {
  if ui.is_pressed(:enter, help: "go there") {
    app.attempt((edit it) => it.visit(reference.source.path, reference.span.start))
    ui.focus(editor_pane.name)
  }

  if reference.kind is :mention and ui.is_pressed(:char('l'), help: "link it") {
    app.attempt((edit it) => it.link_mention(reference))
  }
}

// Shows a page's title beside one of its sentences, in which the span has this style.
pub fn quote_row(page: Page, span: Span, style: Style, remark: Str = "") {
  quote = sentences.quote(page, span)
  runs: List<Run> = [
    Run { text: remark, style: Style { color: :red } },
    Run { text: quote.before },
    Run { text: quote.focus, style },
    Run { text: quote.after },
  ]
  ui.row(gap: 2, () => {
    ui.label(page.title, style: Style { bold: true }, width: source_width)
    ui.styled_text(runs, width: :fill)
  })
}
