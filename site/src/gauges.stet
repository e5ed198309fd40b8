// The instruments that show the bag's pressure and air, and the controls beside them.
import ./bag { Pressure }
import ./piping
import ./touches
import ./tuning
import ./wind

const width = 240.0
const trace_top = 16.0
const height = 116.0

// Flat is to the left, and sharp to the right, which is also the way that the arm moves.
fn x_of(pressure: Pressure) -> F64 {
  (width / 2.0 + 0.045 * F64(pressure - bag.true_pressure)).clamp(6.0, width - 6.0).round_to(1)
}

fn trace_points(trace: [Pressure]) -> Text {
  step = (height - trace_top) / F64(wind.trace_size)
  List
    .filled_by(trace.size, i => "{x_of(trace[i])},{(trace_top + F64(i) * step).round_to(1)}")
    .join(" ")
}

fn reading(pipe: bag.Bag) -> Text {
  if pipe.phase == :silent { return "Silent" }
  if pipe.phase == :striking_in { return "Striking in" }
  if pipe.phase == :groaning { return "Groaning" }
  if pipe.is_steady() { return "In tune" }
  cents = tuning.bend(pipe.pressure)
  "{cents.abs().to_fixed(0)} cents {if cents < 0.0 { "flat" } else { "sharp" }}"
}

// With Num Lock off, the pad's keys have names such as "ArrowLeft" and "Home". A slider obeys those
// even with Ctrl held, when the page leaves the key to the browser.
fn ignore_number_pad(event: KeyEvent) {
  if event.code.starts_with("Numpad") and event.key.size > 1 { event.prevent_default() }
}

pub view Gauges() {
  <div class="gauges">
    <Tuner/>
    <div class="gauge">
      <span>"Arm"</span>
      <input
        type="range"
        aria-label="Arm"
        min="0"
        max={bag.full_squeeze}
        value={Int(wind.squeeze)}
        on.input={wind.set_squeeze(value)}
        on.keydown={ignore_number_pad(event)}
      />
    </div>
    <AirGauge/>
    <div class="buttons">
      <touches.Button
        class="primary"
        class.wanted={wind.pipe.needs_breath(wind.helpers) or wind.pipe.phase == :silent}
        aria-label="Breathe"
        on.press={piping.breathe()}
      >
        "Breathe" <kbd class="keyboard-only">"Space"</kbd>
      </touches.Button>
      <touches.Button
        aria-label="Stop"
        disabled={not wind.pipe.is_alive() and not wind.pipe.wants_breath}
        on.press={piping.stop()}
      >
        "Stop" <kbd class="keyboard-only">"Esc"</kbd>
      </touches.Button>
    </div>
    <div class="buttons helpers">
      <touches.Button
        class="small"
        aria-pressed={wind.helpers.breath}
        on.press={wind.choose_breath_help(not wind.helpers.breath)}
      >
        "Auto breath"
      </touches.Button>
      <touches.Button
        class="small"
        aria-pressed={wind.helpers.arm}
        on.press={wind.choose_arm_help(not wind.helpers.arm)}
      >
        "Auto arm"
      </touches.Button>
    </div>
  </div>
}

view Tuner() {
  live band_left = x_of(bag.true_pressure - bag.steady_margin)
  live band_right = x_of(bag.true_pressure + bag.steady_margin)

  <div class="tuner" class.steady={wind.pipe.is_steady()}>
    <p><span>"Pressure"</span><strong class="reading">{reading(wind.pipe)}</strong></p>
    <svg viewBox="0 0 {width} {height}" role="img" aria-label="The last four seconds of pressure">
      <rect class="band" x={@band_left} width={@band_right - @band_left} height={height}/>
      <path class="drones" d="M {width / 2.0} 0 V {height}"/>
      <text x="8" y={height - 7.0}>"flat"</text>
      <text x={width - 8.0} y={height - 7.0} text-anchor="end">"sharp"</text>
      if wind.pipe.phase != :silent {
        <polyline points={trace_points(wind.trace)}/>
        <circle class="needle" cx={x_of(wind.pipe.pressure)} cy={trace_top - 4.0} r="6"/>
      }
    </svg>
  </div>
}

view AirGauge() {
  live percent = (wind.pipe.air * 100).ceil_div(bag.capacity)

  <div class="gauge">
    <span>"Air"</span>
    <div
      class="air"
      class.low={wind.pipe.needs_breath(wind.helpers)}
      role="meter"
      aria-label="Air"
      aria-valuenow={@percent}
    >
      <div style.width="{@percent}%"></div>
    </div>
  </div>
}
