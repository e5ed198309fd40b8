// Starts and stops the pipe, whoever is playing it.
import ./practice
import ./recital
import ./speaker { Speaker }
import ./wind

// Unlike the helper's breaths, this comes from a click or a key, so it can start the sound.
pub fn breathe() {
  Speaker.wake()
  wind.breathe()
}

// Lets the air out, and ends any run or recital.
pub fn stop() {
  practice.abandon()
  recital.interrupt()
  wind.let_out()
}
