// Which change of note the slow motion is showing, and how far it has got.
import ./chanter
import ./notes { Press }
import ./ornaments
import ./player
import ./steps
import ./transcript { Entry }

const slowness = 20
const step_time = Duration.from_ms(chanter.grace_ms * slowness)

// Until something has been played, there's this to look at.
const example = Entry {
  previous: :low_a,
  ornament: ornaments.between(:low_a, :c, :heavy),
  press: Press { note: :c, accent: :heavy },
  at_ms: 0,
  is_heard: true,
}

pub var entry = example
pub var step = 0
var last_position = 0
var has_newer = false

live entries = player.shown.entries
pub live fingerings = steps.of(@entry)
pub live is_example = @entry == example

// Where the entry is in the transcript, unless it has been cleared away.
pub live position: Int? = if @entries.get(@last_position) == @entry { @last_position } else { none }

pub fn show(chosen: Int) {
  select(chosen)
  replay()
}

fn select(chosen: Int) {
  @entry = @entries.get(chosen) else return
  @last_position = chosen
  @step = 0
  @has_newer = false
}

pub fn pause_at(chosen: Int) {
  replay.stop()
  @step = chosen
}

// A player is quicker than this, so it finishes the ornament that it has begun, and then skips to
// the newest, if any has been played since it began.
pub action replay() {
  restart if running

  @step = 0
  @has_newer = false
  loop {
    await sleep(step_time)
    if @step < @fingerings.size - 1 {
      @step += 1
    } else if @has_newer and not @entries.is_empty() {
      select(@entries.size - 1)
    } else {
      return
    }
  }
}

task follow_the_playing {
  restart on @entries.size, @entries.last()

  if @entries.is_empty() { return }
  if replay.running and @position is not none { @has_newer = true } else { show(@entries.size - 1) }
}
