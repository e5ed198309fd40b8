// Keeps the player's own transcript, through a Clear that's undone and for all of a tab's visits.
// Each tab has its own, as it has its own pipe.
import json { Json }
import storage
import widgets/toasts
import ./notes { Note, Press }
import ./recital
import ./speaker { Speaker }
import ./transcript { Stroke, Transcript }

data Kept { opening: Note = notes.opening, strokes: List<Stroke> = [] }
Kept is Json

live kept = storage.slot(
  "transcript",
  Kept {},
  area: :session,
  shows_notice: false,
  on.outside_change: take_up_newer(),
)

pub var written = load()

fn load() -> Transcript {
  Transcript.rewritten(@kept.value.opening, @kept.value.strokes)
}

// The fingers begin where the saved transcript left them.
task place_fingers { Speaker.send(:rest_on(@written.last_note())) }

pub fn write(press: Press, is_heard: Bool) { @written.write(press, Clock.now().ms(), is_heard) }

// The fingers stay where they are, so the next ornament still suits the note that's sounding. For
// the same reason, Undo can put the old notes back in front of any that have been played since.
pub fn clear() {
  cleared = replace(edit @written, Transcript(@written.last_note()))
  offer_undo(cleared)
}

action offer_undo(cleared: Transcript) {
  restart if running

  if await toasts.show_with_button("Cleared your transcript.", "Undo") {
    @written = Transcript.rewritten(cleared.opening, cleared.strokes() + @written.strokes())
  }
}

fn withdraw_undo() { offer_undo.stop() }

// Saving a long transcript at every key would delay its sound.
task save_in_a_pause {
  restart on @written.entries.size

  await sleep(2s)
  catch_up_and_save()
}

// This is also how a visit that's reached by Back catches up.
task save_when_leaving_or_returning {
  loop {
    await Window.wait_for(["visibilitychange", "pagehide"])
    catch_up_and_save()
  }
}

// The browser keeps a visit alive for Back, and it doesn't hear of what's saved meanwhile. Reading
// again runs `take_up_newer` if anything was, so a visit never saves over a newer transcript.
fn catch_up_and_save() {
  @kept.read_again()
  @kept.set(Kept { opening: @written.opening, strokes: @written.strokes() })
}

// Shows what another visit has saved, in place of this one's transcript or the piper's.
fn take_up_newer() {
  // Storage that has only been erased or garbled has nothing newer.
  if @kept.found is none { return }

  // The other visit may have had a later Clear than this one's.
  withdraw_undo()
  @written = load()
  recital.hand_back()
  place_fingers.restart()
}

// The slot's own notice is fixed to the foot of the window, where it would cover the keys.
task warn_while_unsaved {
  run while @kept.has_failed

  _ = await toasts.show_with_button(
    "Your changes couldn't be saved on this device.",
    "OK",
    kind: :warning,
    duration: 0s,
  )
}
