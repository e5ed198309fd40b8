// The top of the page: the piper in his glen, with the teacher's advice and the gauges.
import ./advice { Turn }
import ./bag
import ./flurry
import ./gauges
import ./glen
import ./piper
import ./player
import ./practice
import ./recital
import ./speaker { Trouble }
import ./wind

// Dragging across this share of the picture takes the arm from slack to its hardest squeeze.
const full_drag = 0.6

// Where each pointer that's down on the piper was last seen, by its id.
var held = Map<Int, F64>()

// The arm moves in whole steps, and this is what has been dragged toward the next.
var leftover = 0.0

fn begin_drag(event: PointerEvent) {
  if event.button == 0 { @held[event.id] = event.x }
}

// A drag moves the arm from wherever it is now, so it never jolts the pitch.
fn continue_drag(event: PointerEvent) {
  last_x = @held.get(event.id) else return
  limit = F64(bag.full_squeeze)
  moved = (event.x - last_x) / (event.width * full_drag)
  squeeze = (F64(wind.squeeze) + @leftover + moved * limit).clamp(0.0, limit)
  @held[event.id] = event.x
  @leftover = squeeze - squeeze.round()
  wind.set_squeeze(squeeze.round().to_int_clamped())
}

fn end_drag(event: PointerEvent) { _ = @held.swap_remove(event.id) }

fn whose_turn() -> Turn {
  if recital.playing is not none { return :piper }
  if practice.is_counting_in { :drum } else { :player }
}

pub view Stage() {
  live tip = advice.about(
    wind.pipe,
    wind.helpers,
    player.shown.entries.last()?.is_heard == false,
    whose_turn(),
  )

  <section id="stage" class="stage" aria-label="The pipe">
    <glen.Glen/>
    <div
      class="scene"
      class.dragging={not @held.is_empty()}
      on.pointerdown={begin_drag(event)}
      on.pointermove={continue_drag(event)}
      on.pointerup={end_drag(event)}
      on.pointercancel={end_drag(event)}
    >
      <svg viewBox="40 0 460 320" preserveAspectRatio="xMidYMax" role="img" aria-label="The piper">
        <piper.Piper pipe={wind.pipe} squeeze={wind.squeeze} note={player.shown.last_note()}/>
        <flurry.Flurry key={player.is_own_shown} entries={player.shown.entries}/>
      </svg>
      <p class="advice {@tip.name}" role="status">{@tip.words}</p>
      <p class="how">"Drag sideways to squeeze the bag"</p>
      if speaker.trouble is some(trouble) { <p class="warning" role="alert">{warning(trouble)}</p> }
    </div>
    <gauges.Gauges/>
  </section>
}

table warning(trouble: Trouble) -> Str {
  :unavailable => "This browser won't make the sound here. It needs Web Audio, and an https address."
  :not_loaded  => "The sound didn't load. Check your connection, and take a breath to try again."
  :paused      => "The browser has paused the sound. Take a breath to try again."
}
