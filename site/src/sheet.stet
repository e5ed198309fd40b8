// The transcript, as one long staff.
import ./player
import ./staff
import ./study
import ./transcript { Entry }

pub view Sheet() {
  var shows_ornaments = true
  live entries = player.written.entries

  // The staff may have been scrolled back to look at something.
  task show_newest {
    restart on @entries.size

    Window.scroll("staff", 0, 0)
  }

  <section class="sheet" aria-label="Transcript">
    <header>
      <h2>"Transcript"</h2>
      <p class="tally">{tally(@entries.size, player.written.grace_count(), @shows_ornaments)}</p>
      <button class="small" on.click={@shows_ornaments = not @shows_ornaments}>
        if @shows_ornaments { "Remove ornaments" } else { "Restore ornaments" }
      </button>
      <button class="small" disabled={@entries.is_empty()} on.click={player.clear()}>
        "Clear"
      </button>
    </header>
    <div class="paper">
      <staff.Clef/>
      <div class="scroller" id="staff">
        <div class="music">
          for i, entry in @entries key i {
            <button
              id="entry-{i}"
              class="entry plain"
              class.unheard={not entry.is_heard}
              aria-label={describe(entry, @shows_ornaments)}
              aria-current={study.position == i}
              tabindex="-1"
              on.click={study.show(i)}
            >
              <staff.Written entry={entry} shows_ornament={@shows_ornaments}/>
            </button>
          }
          <staff.Blank/>
        </div>
      </div>
    </div>
  </section>
}

fn tally(pressed: Int, graces: Int, shows_ornaments: Bool) -> Text {
  if pressed == 0 {
    return "Your notes will be black, and the page's grace notes red."
  }

  count = pressed.with_noun("note", "notes")
  if not shows_ornaments { return "{count}, exactly as pressed" }
  "{count} pressed, {graces.with_noun("grace note", "grace notes")} added"
}

fn describe(entry: Entry, shows_ornament: Bool) -> Text {
  note = if entry.is_heard {
    "{entry.press.note.label}"
  } else {
    "{entry.press.note.label}, unheard"
  }

  if not shows_ornament or entry.ornament.graces.is_empty() { return note }
  "{entry.ornament.kind.label} to {note}"
}
