// Picks a run of words by its first and its last, which works alike by mouse, finger and keyboard.
import widgets/list_keys
import ../amending/picking { words_in }
import ../parse/span { Span }

pub view WordPicker(
  name: Literal,
  label: Str,
  text: Str,
  within: Span,
  picked: Span?,
  on.pick: Span,
) {
  live words = words_in(text, within)

  // The word that Tab stops at, and the one that a run has been begun from.
  var current: Size = words_in(text, within).find_where(it => picked?.overlaps(it) == true) else 0
  var anchor: Span? = none

  fn press(index: Size) {
    word = @words[index]
    first = @anchor else word
    (@current, @anchor) = (index, if @anchor is none { word } else { none })
    on.pick(Span { from: min(first.from, word.from), to: max(first.to, word.to) })
  }

  fn move(event: KeyEvent) {
    key = list_keys.move_for(event.key, :row)
      else list_keys.move_for(event.key, :column)
      else return
    @current = list_keys.item_after(key, @current, @words.size, :stop, _ => true) else return
    event.prevent_default()
    Window.focus("{name}-{@current}")
  }

  <div class="picker" id={name} role="toolbar" aria-label={label} on.keydown={move(event)}>
    for index, word in @words key word.from {
      <button
        type="button"
        class="plain word"
        id="{name}-{index}"
        tabindex={if index == @current { 0 } else { -1 }}
        aria-pressed={picked?.overlaps(word) == true}
        on.click={press(index)}
      >
        {word.of(text)}
      </button>
    }
  </div>
  <small role="status">
    if @anchor is none {
      "Pick its first word, and then its last."
    } else {
      "Now pick its last word, if it has more."
    }
  </small>
}
