// The piper playing a tune by himself. He has a transcript of his own, so that the player's only
// ever holds what they pressed.
import ./chanter
import ./keeping
import ./notation { TimedNote }
import ./ornaments
import ./piping
import ./player
import ./practice
import ./sharing
import ./speaker { Speaker }
import ./speed { Speed }
import ./transcript { Transcript }
import ./tunes { Tune }
import ./wind

// He lets the drones settle before he begins.
const settling_time = 800ms

pub data Recital { title: Text, written: Transcript }

// It outlasts the playing, so that its ornaments can be studied afterward.
pub var latest: Recital? = none

pub live playing: Text? = if perform.running { @latest?.title } else { none }

pub fn start(tune: Tune) { start_at(:full, tune.title, tune.notes(:whole)) }

pub fn play_back() {
  start(tunes.homemade("Your tune, played back", sharing.notes_of(keeping.written.entries)))
}

pub fn start_at(speed: Speed, title: Str, notes: List<TimedNote>) {
  practice.abandon()
  @latest = Recital { title, written: Transcript(player.shown.last_note()) }
  wind.borrow_helpers()
  if not wind.pipe.is_alive() { piping.breathe() }
  perform(notes, speed)
}

action perform(notes: List<TimedNote>, speed: Speed) {
  restart if running

  await until wind.pipe.phase == :sounding
  await sleep(settling_time)
  for timed in notes {
    // A link can ask for more than the chanter can play. If he ran ahead of the sound, he'd let the
    // air out with notes still to come. He allows for ornaments that he leaves out too, so that a
    // tune has the same rhythm either way.
    needed = chanter.time_needed(player.shown.last_note(), timed.press)
    press = ornaments.as_played(timed.press, player.wants_ornaments)
    if edit @latest is some(recital) { recital.written.write(press, Clock.now().ms(), true) }
    Speaker.send(:play(press))
    await sleep(max(Duration.from_ms(speed.stretch(timed.ms)), needed))
  }

  wind.return_helpers()
  wind.let_out()
}

// The bag can still die under him, if the player turns off a helper or hides the tab.
task end_with_the_bag {
  run while perform.running

  await wind.wait_until_spent()
  interrupt()
}

// If he's playing, he stops and lets the air out. His transcript stays.
pub fn stop() {
  if @playing is not none { piping.stop() }
}

// He stops, but leaves the bag as it is.
pub fn interrupt() {
  perform.stop()
  wind.return_helpers()
}

// Gives the pipe back to the player, with the fingers where they left them.
pub fn hand_back() {
  if @latest is none { return }
  interrupt()
  @latest = none
  Speaker.send(:rest_on(keeping.written.last_note()))
}

// Unlike a key that takes over, this lets out any air that he was playing on.
pub fn leave() {
  stop()
  hand_back()
}
