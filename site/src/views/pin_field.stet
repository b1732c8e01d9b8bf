// The field that pins one of a chart's values by its name.
import ../rules/request { Attribute }
import ../session/pins
import ../session/sources

pub view PinField(attribute: Attribute) {
  var typed = ""
  var is_unknown = false
  live label = "Pin {if attribute == :endpoint { "an" } else { "a" }} {attribute.name}"
  live pinned = pins.by_attribute.get(attribute)

  fn start_over() {
    @typed = ""
    @is_unknown = false
  }

  // Back, Unpin and the next file all leave this field where it is.
  task drop_stale_text {
    restart on sources.source, @pinned

    start_over()
  }

  fn submit() {
    if @typed.trim().is_empty() { return }
    if pins.pin(attribute, @typed.trim()) { start_over() } else { @is_unknown = true }
  }

  // Escape would otherwise go on to clear the box.
  fn escape(key: KeyEvent) {
    if not @typed.is_empty() { key.stop_propagation() }
    start_over()
  }

  // A file's names mustn't reach the browser's saved entries or its spelling service.
  <form class="pin-field" on.submit={submit()}>
    <input
      aria-label={@label}
      aria-invalid={@is_unknown}
      placeholder={@label}
      autocomplete="off"
      autocapitalize="none"
      autocorrect="off"
      spellcheck="false"
      value={edit @typed}
      on.input={@is_unknown = false}
      on.keydown.escape={escape(event)}
    />
    if @is_unknown {
      <p role="alert">"There's no such {attribute.name} in this file."</p>
    }
  </form>
}
