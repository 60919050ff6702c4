import icons { Icon }
import widgets/shortcuts
import widgets/tabs
import widgets/toasts
import widgets/tooltips
import ./attention { Screen }
import ./desk
import ./views/authorities { Authorities }
import ./views/caution { OpenQueries }
import ./views/clean_copy { CleanCopy }
import ./views/edit_dialog { EditDialog }
import ./views/mark_dialog { MarkDialog }
import ./views/paste_dialog { PasteDialog }
import ./views/sidebar { Sidebar }
import ./views/source_dialog { SourceDialog }
import ./views/stages { Stages }
import ./views/tool { Tool }
import ./views/unreadable_save { UnreadableSave }
import ./views/workbench { Workbench }

type Command = undo | redo

const commands: List<shortcuts.Command<Command>> = [
  shortcuts.Command { id: Command.undo, label: "Undo", keys: "mod+z" },
  shortcuts.Command { id: Command.redo, label: "Redo", keys: "mod+shift+z" },
]

fn run(command: Command) {
  match command {
    :undo => desk.undo()
    :redo => desk.redo()
  }
}

view Page() {
  var keys = shortcuts.Listener()
  var is_pasting = false

  <div
    class="app"
    id="top"
    on.keydown={if @keys.press(event, commands) is some(command) { run(command) }}
  >
    <header class="masthead">
      <hgroup>
        <h1>"Supra"</h1>
        <p>"Move the passages. The citations keep up."</p>
      </hgroup>
      <tabs.Tabs
        id="screens"
        aria-label="Views"
        items={Screen.all}
        selected={attention.screen}
        on.select={attention.open(value)}
      >
        view label(screen) { {screen.label} }
      </tabs.Tabs>
      <Tool icon={icons.undo_2} label="Undo" disabled={not desk.can_undo} on.click={desk.undo()}/>
      <Tool icon={icons.redo_2} label="Redo" disabled={not desk.can_redo} on.click={desk.redo()}/>
      <button class="primary" on.click={@is_pasting = true}>
        <Icon name={icons.clipboard_paste}/>"Paste a chapter"
      </button>
    </header>
    <Stages/>
    <main>
      <tabs.Panel id="screens">
        match attention.screen {
          :notes => <div class="bench"><Workbench/><Sidebar/></div>
          :authorities => {
            <OpenQueries/>
            <Authorities/>
          }
          :clean_copy => {
            <OpenQueries/>
            <CleanCopy/>
          }
        }
      </tabs.Panel>
    </main>
    <UnreadableSave/>
    if @is_pasting { <PasteDialog on.close={@is_pasting = false}/> }
    if attention.editing is some(id) and desk.edition.passage(id) is some(passage) {
      // If the note is reworded meanwhile, an id. in the draft would mean something else.
      <EditDialog
        key="{id} {passage.note?.text() else ""}"
        passage={passage}
        on.close={attention.set_editing(none)}
      />
    }
    if attention.marking is some(marking)
        and desk.edition.passage(marking.passage)?.note is some(note)
        and desk.sheet_of(marking.passage) is some(sheet) {
      // What's picked is a stretch of these very words.
      <MarkDialog
        key="{marking.passage} {sheet.layout.text}"
        number={note.number}
        sheet={sheet}
        unread={marking.unread}
        on.close={attention.set_marking(none)}
      />
    }
    if attention.amending is some(id)
        and desk.authorities.any(row => row.source == id)
        and desk.chapter.sources.get(id) is some(source) {
      // Undo or another tab may give the id to something else.
      <SourceDialog
        key="{id} {source.heading()} {source.name()}"
        id={id}
        source={source}
        on.close={attention.set_amending(none)}
      />
    }
    <toasts.ToastList/>
    <tooltips.Tooltips/>
  </div>
}
