// Where a person pastes their purchases.
import icons { Icon }
import uploads
import widgets/dialog
import ../spending { Pasted }
import ./preview { Preview }

const largest_file = 2_000_000

pub view PasteButton() {
  var is_open = false

  // This outlasts the dialog, so that a stray click or Escape loses nothing.
  var draft = Pasted {}
  var unedited = Pasted {}
  live frozen = spending.pasted else Pasted {}

  fn start_over() {
    @draft = @frozen
    @unedited = @frozen
  }

  task follow_lake {
    restart on spending.pasted

    // Another tab mustn't erase what was typed here, except by forgetting everything.
    if @draft == @unedited or @draft == @frozen or spending.pasted is none { start_over() }
  }

  fn freeze() {
    spending.show(@draft)
    @is_open = false
  }

  <button class="primary" on.click={@is_open = true}>
    <Icon name={icons.clipboard_paste}/>
    if spending.pasted is none { "Paste your purchases" } else { "Edit your purchases" }
  </button>
  if @is_open {
    <dialog.Dialog class="paste" aria-label="Your purchases" on.close={@is_open = false}>
      <PasteForm draft={edit @draft} on.freeze={freeze()} on.close={@is_open = false}>
        if @unedited != @frozen {
          <p class="alert warning" role="alert">
            "Another tab has changed your purchases. Freeze would replace them with these. "
            <button type="button" class="small" on.click={start_over()}>"Discard my edits"</button>
          </p>
        }
      </PasteForm>
    </dialog.Dialog>
  }
}

view PasteForm(edit draft: Pasted, children: view(), on.freeze, on.close) {
  var file_problem = ""
  live statement = @draft.statement()

  action add_files(files: List<File>) {
    queue if running

    @file_problem = ""
    for file in files {
      if await add_file(file) is some(problem) { @file_problem += "{Files.name(file)} {problem} " }
    }
  }

  // Returns what's wrong with the file, if anything is.
  fn add_file(file: File) -> Text? {
    if Files.size(file) > largest_file { return "is over 2 MB, which is too large." }
    text = await Files.read_text(file)
      else return "isn't plain UTF-8 text. Try opening it, and pasting its lines here."

    lines = text.replace("\r\n", "\n").replace("\r", "\n").lines().join("\n")

    // A file that's added twice would double every charge.
    if lines.is_blank() or "\n{@draft.text}\n".contains("\n{lines}\n") {
      return "has nothing that isn't here already."
    }

    @draft.text = if @draft.text.is_blank() { lines } else { "{@draft.text}\n{lines}" }
    none
  }

  // A choice is dropped only here, so that cutting its lines and pasting them back loses nothing.
  fn submit() {
    @draft.choices = @statement.choices
    on.freeze()
  }

  <form on.submit={submit()}>
    <hgroup>
      <h2>"Your purchases"</h2>
      <p>
        "Paste them from your bank's site, a spreadsheet or your notes. "
        "They're kept in this browser, and sent nowhere."
      </p>
    </hgroup>
    children()
    <uploads.DropZone on.files={add_files(value)}>
      <label>
        "A date, a shop and an amount on each line"
        <textarea
          rows="9"
          wrap="off"
          spellcheck="false"
          autofocus
          placeholder="2026-10-31  Ironworks Gym  44.00\nNov 14, 2026, Flixly, $17.99\n3 Dec 2026  Corner Market  23.80"
          value={edit @draft.text}
        ></textarea>
      </label>
    </uploads.DropZone>
    if not @file_problem.is_empty() { <p class="alert warning" role="alert">{@file_problem}</p> }
    <Preview statement={@statement} choices={edit @draft.choices}/>
    <footer>
      <uploads.FileButton accept=".csv,.tsv,.txt" on.files={add_files(value)}>
        <Icon name={icons.file_up}/>"Add a CSV file"
      </uploads.FileButton>
      <button type="button" class="ghost end" on.click={on.close()}>"Close"</button>
      <button class="primary" disabled={@statement.purchases.is_empty() or add_files.running}>
        <Icon name={icons.snowflake}/>"Freeze"
      </button>
    </footer>
  </form>
}
