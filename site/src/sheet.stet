// The transcript, as one long staff.
import browser
import widgets/toasts
import ./keeping
import ./player
import ./recital
import ./sharing
import ./staff
import ./study
import ./transcript { Entry }
import ./tunes

// Drawing thousands of notes would make each key slow, so the older ones wait to be asked for.
const notes_at_a_time = 150

// The link from the latest Share, if the browser wouldn't copy it.
var uncopied: Text? = none

live entries = player.shown.entries

pub view Sheet() {
  <section class="sheet" aria-label="Transcript">
    <header>
      <h2>{recital.latest?.title else "Your transcript"}</h2>
      <p class="tally">{tally()}</p>
      <div class="tools">
        <button class="small" on.click={player.toggle_ornaments()}>
          if player.wants_ornaments { "Remove ornaments" } else { "Restore ornaments" }
        </button>
        if recital.latest is none {
          <button class="small" disabled={@entries.is_empty()} on.click={play_back()}>
            "Play back"
          </button>
        }
      </div>
      <div class="last-tools">
        if recital.latest is none {
          <OwnTools/>
        } else {
          <button class="small" on.click={leave_recital()}>"Back to yours"</button>
        }
      </div>
    </header>
    <toasts.ToastList/>
    if @uncopied is some(link) { <Uncopied link={link}/> }
    <Paper/>
  </section>
}

view OwnTools() {
  <button class="small" disabled={@entries.is_empty()} on.click={share()}>"Share"</button>
  <button class="small" disabled={@entries.is_empty()} on.click={keeping.clear()}>"Clear"</button>
}

fn play_back() {
  recital.start(tunes.homemade("Your tune, played back", sharing.notes_of(@entries)))
}

// A browser may never answer, and that mustn't hold up the next Share.
action share() {
  restart if running

  (page, _) = window.location.href.cut('#')
  link = "{page}#{sharing.to_fragment(sharing.notes_of(@entries))}"
  @uncopied = none

  // Unlike Clipboard.write, this fails in the same way if the clipboard is missing or throws.
  await navigator.clipboard.write_text(link) catch _ {
    @uncopied = link
    toasts.show("Copy the link below.")
    return
  }

  toasts.show("Copied a link to your tune.", kind: :success)
}

// Scrolling to the field would shift the keys, so a toast points to it.
fn select_in_place(field: HTMLInputElement) {
  field.focus(prevent_scroll: true)
  field.select()
}

view Uncopied(link: Str) {
  <div class="uncopied">
    <label>
      "This browser wouldn't copy the link. Copy it by hand to keep your tune."
      <input readonly value={link} on.mount={select_in_place(element)}/>
    </label>
    <button on.click={@uncopied = none}>"Close"</button>
  </div>
}

fn leave_recital() {
  recital.stop()
  recital.hand_back()
}

view Paper() {
  var wanted = notes_at_a_time
  live first = min(max(@entries.size - @wanted, 0), study.position else @entries.size)

  // The staff may have been scrolled back to look at something.
  task show_newest {
    restart on @entries.size

    @wanted = notes_at_a_time
    Window.scroll("staff", 0, 0)
  }

  <div class="paper">
    <staff.Clef/>
    <div class="scroller" id="staff">
      <div class="music">
        if @first > 0 {
          <button
            class="small earlier"
            on.click={@wanted = @entries.size - @first + notes_at_a_time}
          >
            "{@first} earlier"
          </button>
        }
        for i in @first..@entries.size {
          entry = @entries[i]
          <button
            id="entry-{i}"
            class="entry plain"
            class.unheard={not entry.is_heard}
            aria-label={describe(entry)}
            aria-current={study.position == i}
            tabindex="-1"
            on.click={study.show(i)}
          >
            <staff.Written entry={entry} shows_ornament={player.wants_ornaments}/>
          </button>
        }
        <staff.Blank/>
      </div>
    </div>
  </div>
}

fn tally() -> Text {
  if @entries.is_empty() { return "Melody in black, grace notes in red" }
  count = @entries.size.with_noun("note", "notes")
  verb = if recital.latest is none { "pressed" } else { "played" }
  if not player.wants_ornaments { return "{count}, exactly as {verb}" }
  "{count} {verb}, {player.shown.grace_count().with_noun("grace note", "grace notes")} added"
}

fn describe(entry: Entry) -> Text {
  note = "{entry.press.note.label}{if entry.is_heard { "" } else { ", unheard" }}"
  if not player.wants_ornaments or entry.ornament.graces.is_empty() { return note }
  "{entry.ornament.kind.label} to {note}"
}
