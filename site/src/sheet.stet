// The transcript, as one long staff.
import widgets/toasts
import ./copying
import ./keeping
import ./player
import ./recital
import ./staff
import ./study
import ./transcript { Entry }

// Drawing thousands of notes would make each key slow, so the older ones wait to be asked for.
const notes_at_a_time = 150

live entries = player.shown.entries

pub view Sheet() {
  <section class="sheet" aria-label="Transcript">
    <header>
      <h2>{recital.latest?.title else "Your transcript"}</h2>
      <p class="tally">{tally()}</p>
      <Tools/>
    </header>
    // These are the whole page's toasts. Each is about the transcript, so sheet.css lays them over
    // the tally, and from here their Undo comes next after Clear for the Tab key.
    <toasts.ToastList/>
    <copying.UncopiedLink/>
    <Paper/>
  </section>
}

// They're in two groups because a narrow sheet has to part them. The second stays on the tally's
// line, so that the toasts of Share and Clear come up beside those buttons.
view Tools() {
  <div class="listening-tools">
    <button class="small" on.click={player.toggle_ornaments()}>
      if player.wants_ornaments { "Remove ornaments" } else { "Restore ornaments" }
    </button>
    if player.is_own_shown { <PlayBack/> }
  </div>
  <div class="transcript-tools">
    if player.is_own_shown { <ShareAndClear/> } else { <BackToYours/> }
  </div>
}

view PlayBack() {
  <button class="small" disabled={@entries.is_empty()} on.click={recital.play_back()}>
    "Play back"
  </button>
}

view ShareAndClear() {
  <button class="small" disabled={@entries.is_empty()} on.click={copying.share()}>"Share"</button>
  <button class="small" disabled={@entries.is_empty()} on.click={keeping.clear()}>"Clear"</button>
}

view BackToYours() {
  <button class="small" on.click={recital.leave()}>"Back to yours"</button>
}

view Paper() {
  var wanted = notes_at_a_time
  live first = min(max(@entries.size - @wanted, 0), study.position else @entries.size)

  // The staff may have been scrolled back to look at something.
  task show_newest {
    restart on @entries.size

    @wanted = notes_at_a_time
    Window.scroll("staff", 0, 0)
  }

  <div class="paper">
    <staff.Clef/>
    <div class="scroller" id="staff">
      <div class="music">
        if @first > 0 {
          <button
            class="small earlier"
            on.click={@wanted = @entries.size - @first + notes_at_a_time}
          >
            "{@first} earlier"
          </button>
        }
        for i in @first..@entries.size {
          entry = @entries[i]
          <button
            id="entry-{i}"
            class="entry plain"
            class.unheard={not entry.is_heard}
            aria-label={describe(entry)}
            aria-current={study.position == i}
            tabindex="-1"
            on.click={study.show(i)}
          >
            <staff.Written entry={entry} shows_ornament={player.wants_ornaments}/>
          </button>
        }
        <staff.Blank/>
      </div>
    </div>
  </div>
}

fn tally() -> Text {
  if @entries.is_empty() { return "Melody in black, grace notes in red" }
  count = @entries.size.with_noun("note", "notes")
  verb = if player.is_own_shown { "pressed" } else { "played" }
  if not player.wants_ornaments { return "{count}, exactly as {verb}" }
  "{count} {verb}, {player.shown.grace_count().with_noun("grace note", "grace notes")} added"
}

fn describe(entry: Entry) -> Text {
  note = "{entry.press.note.label}{if entry.is_heard { "" } else { ", unheard" }}"
  if not player.wants_ornaments or entry.ornament.graces.is_empty() { return note }
  "{entry.ornament.kind.label} to {note}"
}
