// Share's link to the player's tune goes on the clipboard, or else in a field to copy by hand.
import browser
import widgets/toasts
import ./keeping
import ./sharing

// The link from the latest Share, if the browser wouldn't copy it.
var uncopied: Text? = none

// A browser may never answer, and that mustn't hold up the next Share.
pub action share() {
  restart if running

  (page, _) = window.location.href.cut('#')
  link = "{page}#{sharing.to_fragment(sharing.notes_of(keeping.written.entries))}"
  @uncopied = none

  // Unlike Clipboard.write, this fails in the same way if the clipboard is missing or throws.
  await navigator.clipboard.write_text(link) catch _ {
    @uncopied = link
    toasts.show("Copy the link below.")
    return
  }

  toasts.show("Copied a link to your tune.", kind: :success)
}

// Scrolling to the field would shift the keys, so a toast points to it.
fn select_in_place(field: HTMLInputElement) {
  field.focus(prevent_scroll: true)
  field.select()
}

pub view UncopiedLink() {
  if @uncopied is some(link) {
    <div class="uncopied">
      <label>
        "This browser wouldn't copy the link. Copy it by hand to keep your tune."
        <input readonly value={link} on.mount={select_in_place(element)}/>
      </label>
      <button on.click={@uncopied = none}>"Close"</button>
    </div>
  }
}
