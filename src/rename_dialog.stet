// The dialog that asks for a page's or a heading's new name, previews the rename and then makes it.
import io
import extra/term_ui as ui
import extra/tui { Style }
import ./app { App }
import ./editor_pane
import ./references_pane
import ./rename { Change, ChosenHeading, Plan, Refusal }

pub type RenameDialog {
  // It's the open page that's renamed if there's no heading.
  heading: ChosenHeading? = none,
  name: Text,
  // There's a plan once the name has been accepted.
  plan: Frozen<Plan>? = none,
  selected: Size = 0,
  warning: Text = "",
}

pub fn RenameDialog.new(title: Str) -> RenameDialog { RenameDialog { name: title } }

pub fn RenameDialog.of_heading(heading: ChosenHeading) -> RenameDialog {
  RenameDialog { heading, name: heading.name() }
}

// Returns false once the dialog has closed.
pub fn RenameDialog.show(edit self, edit app: App) -> Bool {
  if copy @plan is some(plan) { @preview(edit app, plan.value) } else { @ask(edit app) }
}

fn RenameDialog.ask(edit self, edit app: App) -> Bool {
  var is_open = true
  subject = @heading.map(heading => "the heading {heading.name()}") else app.draft.page.title
  ui.dialog("rename", "Rename {subject} to", width: :percent(70), () => {
    if ui.text_input("name", edit @name) { @make_plan(edit app) }
    if ui.has_changed("typed", @name) { @warning = "" }
    if ui.is_pressed(:escape, help: "cancel") { is_open = false }
    if not @warning.is_empty() { ui.text(@warning, style: ui.theme().error) }
    if @heading is none {
      ui.text("A folder can be given too, as in Folder/Title.", style: ui.theme().muted)
    }

    ui.label("Enter shows a preview, and changes nothing.", style: ui.theme().muted)
  })

  is_open
}

fn RenameDialog.make_plan(edit self, edit app: App) {
  (@plan, @warning) = (none, "")
  plan = app.plan_rename(@name, @heading) catch e {
    @warning = match e {
      Refusal(refusal) => "Refused: {refusal.message()}"
      io.Error(failure) => "Refused: {failure.unquoted()}"
    }

    return
  }

  @plan = Frozen.of(plan)
}

fn RenameDialog.preview(edit self, edit app: App, plan: Plan) -> Bool {
  claim before RenameDialog.confirm(_, _, accepted) {
    accepted == plan and ui.is_pressed(key: :enter) returned true
  }

  var is_open = true
  ui.dialog(
    "preview",
    "Rename {plan.repair().old_name()} to {plan.repair().new_name()}",
    width: :percent(90),
    height: :percent(80),
    () => {
      if not @warning.is_empty() { ui.text(@warning, style: ui.theme().error) }
      subject_rows(plan)
      ui.text(summary(plan))
      ui.separator()
      @selected = ui.list(
        "changes",
        plan.changes().size,
        @selected,
        position => change_rows(plan.changes()[position]),
      )
      if ui.is_pressed(:enter, help: "rename") { is_open = not @confirm(edit app, plan) }
      if ui.is_pressed(:escape, help: "cancel") { is_open = false }
    },
  )

  is_open
}

// Makes the rename, unless it's no longer the one that was previewed. Returns whether it tried.
fn RenameDialog.confirm(edit self, edit app: App, previewed: Plan) -> Bool {
  // The plan that's carried out is the previewed one, and has just been made again from the files.
  claim before App.rename(_, plan) {
    plan == previewed and last App.plan_rename returned fresh and fresh == previewed
  }

  @make_plan(edit app)
  current = @plan else return false
  if current.value != previewed {
    @warning = "The notes have changed since that preview, so here is a new one."
    return false
  }

  app.attempt((edit it) => it.rename(previewed))
  true
}

// Shows what happens to the page or the heading itself.
fn subject_rows(plan: Plan) {
  match plan {
    :page(planned, makes_folder) => {
      if planned.repair.is_filing() {
        // The dialog's title has the paths too, but cuts them short if they're long.
        ui.text("{planned.repair.from} → {planned.repair.to}", style: Style { bold: true })
      }

      if makes_folder { ui.text("A folder will be made for it.") }
    }
    :heading(planned) => ui.text(before_and_after(planned.line), style: Style { bold: true })
  }
}

fn summary(plan: Plan) -> Text {
  if plan.changes().is_empty() { return "No link has to change." }
  notes = plan.changed_notes().size
  "{plan.changes().size.with_noun("link", "links")} in {notes.with_noun("note", "notes")} will be updated. Each sentence will read as it does now."
}

fn change_rows(change: Change) {
  references_pane.quote_row(change.source.value, change.span, editor_pane.link_style)
  ui.row(gap: 2, () => {
    ui.label("", width: references_pane.source_width)
    ui.text(before_and_after(change), style: Style { dim: true }, width: :fill)
  })
}

fn before_and_after(change: Change) -> Text {
  (before, after) = change.before_and_after()
  "{before} → {after}"
}
