// Where the editor pastes a chapter, and sees how it will be read before it replaces the last.
import icons { Icon }
import uploads
import widgets/dialog
import ../attention
import ../desk
import ../parse/manuscript { Manuscript, read_manuscript }
import ../sample { sample_text }

type Reading = blank | refused(Text) | ready(Manuscript)

// These outlast the dialog, so that a stray click outside it loses nothing.
var pasted = ""
var file_problem = ""

fn read(text: Str) -> Reading {
  if text.is_blank() { return :blank }
  :ready(read_manuscript(text) catch e { return :refused(e.message) })
}

fn fill(text: Str) { (@pasted, @file_problem) = (text, "") }

action open_file(file: File) {
  restart if running

  if await Files.read_text(file) is some(text) {
    fill(text)
  } else {
    @file_problem = "{Files.name(file)} isn't plain text. Copy its text and paste it here."
  }
}

pub view PasteDialog(on.close) {
  live reading = read(@pasted)

  fn trace() {
    :ready(manuscript) = @reading else return
    desk.begin(manuscript)
    attention.open(:notes)
    fill("")
    on.close()
  }

  <dialog.Dialog class="paste" aria-label="Paste a chapter" on.close={on.close()}>
    <h2>"Paste a chapter"</h2>
    <form on.submit={trace()}>
      <div class="halves">
        <uploads.DropZone
          class="zone"
          on.files={for file in value.first_items(1) { open_file(file) }}
        >
          <textarea
            aria-label="The chapter"
            placeholder="Paste it here, or drop a text file."
            spellcheck="false"
            autofocus
            value={@pasted}
            on.input={fill(value)}
          ></textarea>
        </uploads.DropZone>
        <Guide/>
      </div>
      <Verdict reading={@reading}/>
      <footer>
        <uploads.FileButton
          class="ghost"
          accept=".txt,.md,text/plain"
          multiple={false}
          on.files={for file in value { open_file(file) }}
        >
          <Icon name={icons.folder_open}/>"Open a text file"
        </uploads.FileButton>
        <button
          type="button"
          class="ghost sample"
          disabled={not @pasted.is_blank()}
          on.click={fill(sample_text)}
        >
          "Fill in the sample"
        </button>
        <button type="button" on.click={on.close()}>"Cancel"</button>
        <button class="primary" disabled={@reading is not :ready(_)}>"Trace it"</button>
      </footer>
    </form>
  </dialog.Dialog>
}

view Guide() {
  <dl class="guide">
    <dt>"Pages"</dt>
    <dd>"Put " <code>"[page 41]"</code> " on a line at the top of each."</dd>
    <dt>"Calls to notes"</dt>
    <dd>
      "Write " <code>"[1]"</code> ", " <code>"¹"</code> " or " <code>"[^1]"</code> " in the text."
    </dd>
    <dt>"Notes"</dt>
    <dd>
      "Begin a line with " <code>"1."</code> " or " <code>"[^1]:"</code>
      ", under its page or at the end. Citations are read in the notes, in American style."
    </dd>
    <dt>"Privacy"</dt>
    <dd>"Nothing leaves this browser."</dd>
  </dl>
}

view Verdict(reading: Reading) {
  <div class="verdict" role="status">
    if not @file_problem.is_empty() { <p class="danger">{@file_problem}</p> }
    match reading {
      :blank => {}
      :refused(message) => <p class="danger">{message}</p>
      :ready(manuscript) => {
        notes = manuscript.notes().size.with_noun("note", "notes")
        <p>
          "{notes} on {manuscript.pages.size.with_noun("page", "pages")}. "
          "This replaces the chapter that's open."
        </p>
        for i, warning in manuscript.warnings key i { <p class="guess">{warning}</p> }
      }
    }
  </div>
}
