// Starts and stops the pipe, whoever is playing it.
import ./player
import ./practice
import ./recital
import ./speaker { Speaker }
import ./volume
import ./wind

// The synthesizer isn't made until the first breath, so it has to be told what it has missed.
pub fn breathe() {
  Speaker.wake()
  Speaker.send(:volume(volume.percent))
  Speaker.send(:rest_on(player.shown.last_note()))
  wind.breathe()
}

pub fn stop() {
  practice.abandon()
  recital.interrupt()
  wind.let_out()
}
