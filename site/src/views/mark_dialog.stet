// Marks words in a note as a full citation, and shows its row first.
import widgets/dialog
import ../amending/marking { Pick, Plan, Refusal, plan }
import ../amending/naming { Label }
import ../amending/picking { Sheet }
import ../attention
import ../desk
import ../parse/span { Span }
import ../print/wording { in_full }
import ../rules/source { Kind, Source }
import ./label_fields { LabelFields }
import ./type { Runs }
import ./word_picker { WordPicker }

type Outlook = refused(Refusal) | ready(Plan)

fn outlook(sheet: Sheet, words: Span?, pin: Span?, label: Label) -> Outlook {
  pick = Pick { words: words else return :refused(:no_words), pin, label }
  :ready(plan(desk.chapter, sheet, pick) catch refusal { return :refused(refusal) })
}

// A source that's already in the table stays where it's filed, unless she says otherwise.
fn usual_kind(sheet: Sheet, words: Span?, pin: Span?) -> Kind {
  :ready(planned) = outlook(sheet, words, pin, Label { kind: :other }) else return :other
  desk.chapter.sources.get(planned.twin else planned.id)?.filed_kind() else :other
}

fn why(refusal: Refusal) -> Text {
  match refusal {
    :no_words => "Pick the citation's words to see its row."
    :cuts(words) => "These words cut “{words}” in two. Take in all of it, or none."
    :shorthand(words) => "These words take in “{words}”, which is shorthand or is in doubt."
    :several => "These words take in several citations. Mark one at a time."
    :stray_pin => "The pinpoint has to be some of the citation's words, and not all of them."
    :other_pin(pin) =>
      "This reference is to {pin}, which marking can't change. Pick that as its pinpoint."
  }
}

// It opens with the note's unread words at this position picked, if it has any.
pub view MarkDialog(number: Int, sheet: Sheet, unread: Size, on.close) {
  var words: Span? = sheet.layout.unread.get(unread)
  var pin: Span? = none
  var kind: Kind? = none
  var name = ""

  // The pinpoint's picker starts over whenever it's cleared.
  var clearings = 0

  live label = Label { kind: @kind else usual_kind(sheet, @words, @pin), name: @name }
  live seen = outlook(sheet, @words, @pin, @label)

  fn confirm() {
    :ready(planned) = @seen else return
    desk.mark(planned)
    on.close()
    attention.go_to_note(number)
  }

  <dialog.AlertDialog class="marking" aria-label="Mark a citation" on.close={on.close()}>
    <h2>"Mark a citation in note {number}"</h2>
    <form on.submit={confirm()}>
      text = sheet.layout.text
      <div class="part">
        <h3>"The citation"</h3>
        <WordPicker
          name="citation"
          label="The citation"
          text={text}
          within={Span { from: 0, to: text.size }}
          picked={@words}
          on.pick={(@words, @pin) = (value, none)}
        />
      </div>
      if @words is some(within) {
        <div class="part">
          <header>
            <h3>"Its pinpoint, if it has one"</h3>
            <button
              type="button"
              class="ghost small"
              aria-pressed={@pin is none}
              on.click={(@pin, @clearings) = (none, @clearings + 1)}
            >
              "No pinpoint"
            </button>
          </header>
          <WordPicker
            key="{within.from} {within.to} {@clearings}"
            name="pinpoint"
            label="Its pinpoint"
            text={text}
            within={within}
            picked={@pin}
            on.pick={@pin = value}
          />
        </div>
      }
      <LabelFields
        source={if @seen is :ready(planned) { planned.source } else { Source { kind: :other } }}
        label={@label}
        on.kind={@kind = value}
        on.name={@name = value}
      />
      <Preview outlook={@seen}/>
      <footer>
        <button type="button" on.click={on.close()}>"Cancel"</button>
        <button class="primary" disabled={@seen is not :ready(_)}>"Mark it"</button>
      </footer>
    </form>
  </dialog.AlertDialog>
}

view Preview(outlook: Outlook) {
  <section class="preview" role="status" aria-label="Its row">
    match outlook {
      :refused(refusal) => <p class.danger={refusal != :no_words}>{why(refusal)}</p>
      :ready(planned) => {
        row = planned.row(desk.chapter.sources)
        <h3>"Its row, under {row.filed_kind().heading}"</h3>
        <p class="authority"><Runs runs={in_full(row)}/></p>
        <p class="remarks">
          if planned.pin.is_empty() { "No pinpoint. " } else { "Its pinpoint is “{planned.pin}”. " }
          if planned.change is :correct(_) { "This corrects the source in every note. " }
          if planned.twin is not none
              or (planned.change is :mark(_) and planned.id < desk.chapter.sources.size) {
            "That row is already there, so it's the same source."
          }
        </p>
      }
    }
  </section>
}
