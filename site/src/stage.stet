// The top of the page: the teacher's advice, and the gauges.
import ./advice
import ./gauges
import ./player
import ./wind

pub view Stage() {
  live tip = advice.about(wind.pipe, player.written.entries.last()?.is_heard == false)

  <section class="stage" aria-label="The pipe">
    <p class="advice">{@tip.words}</p>
    <gauges.Gauges/>
  </section>
}
