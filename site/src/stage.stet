// The top of the page: the piper in his glen, with the teacher's advice and the gauges.
import ./advice
import ./bag
import ./flurry
import ./gauges
import ./glen
import ./piper
import ./player
import ./recital
import ./wind

// Dragging across this share of the picture takes the arm from slack to its hardest squeeze.
const full_drag = 0.6

// A drag moves the arm from where it was, so that taking hold of it never jolts the pitch.
data Drag { pointer: Int, last_x: F64, squeeze: F64 }

var drag: Drag? = none

fn begin_drag(event: PointerEvent) {
  if event.button != 0 { return }
  @drag = Drag { pointer: event.id, last_x: event.x, squeeze: F64(wind.squeeze) }
}

fn continue_drag(event: PointerEvent) {
  held = @drag else return
  if held.pointer != event.id { return }
  limit = F64(bag.full_squeeze)
  moved = (event.x - held.last_x) / (event.width * full_drag)
  squeeze = (held.squeeze + moved * limit).clamp(0.0, limit)
  @drag = Drag { pointer: event.id, last_x: event.x, squeeze }
  wind.set_squeeze(squeeze.round().to_int_clamped())
}

fn end_drag(event: PointerEvent) {
  if @drag?.pointer == event.id { @drag = none }
}

pub view Stage() {
  live tip = advice.about(
    wind.pipe,
    wind.helpers,
    player.shown.entries.last()?.is_heard == false,
    recital.playing is not none,
  )

  <section id="stage" class="stage" aria-label="The pipe">
    <glen.Glen/>
    <div
      class="scene"
      class.dragging={@drag is not none}
      on.pointerdown={begin_drag(event)}
      on.pointermove={continue_drag(event)}
      on.pointerup={end_drag(event)}
      on.pointercancel={end_drag(event)}
    >
      <svg viewBox="40 0 460 320" preserveAspectRatio="xMidYMax" role="img" aria-label="The piper">
        <piper.Piper pipe={wind.pipe} squeeze={wind.squeeze} note={player.shown.last_note()}/>
        <flurry.Flurry key={recital.latest is none} entries={player.shown.entries}/>
      </svg>
      <p class="advice {@tip.name}" role="status">{@tip.words}</p>
      <p class="how">"Drag sideways to squeeze the bag"</p>
    </div>
    <gauges.Gauges/>
  </section>
}
