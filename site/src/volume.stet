// The volume control. Real pipes don't have one.
import icons { Icon }
import ./speaker { Speaker }

pub var percent = 60

task tell_speaker {
  restart on @percent

  Speaker.send(:volume(@percent))
}

// The arrow keys belong to this slider while it has the focus, and not to the arm.
pub view Volume() {
  <label class="volume">
    <Icon name={if @percent == 0 { icons.volume_x } else { icons.volume_2 }}/>
    <input
      type="range"
      aria-label="Volume"
      min="0"
      max="100"
      step="5"
      value={@percent}
      on.input={@percent = value}
      on.keydown={if event.code.starts_with("Arrow") { event.stop_propagation() }}
    />
  </label>
}
