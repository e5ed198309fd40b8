// Replays the fingers of one ornament, slowly enough to follow.
import icons { Icon }
import ./hands { Hands }
import ./player
import ./steps
import ./study

pub view SlowMotion() {
  live now = study.fingerings[study.step]
  live before = study.fingerings[max(study.step - 1, 0)]

  <section class="panel" aria-label="Slow motion">
    <header><h2>"Slow motion"</h2><Controls/></header>
    <div>
      <h3>
        if study.is_example { "For example: " }
        "{study.entry.ornament.kind.label} to {study.entry.press.note.label}"
      </h3>
      <p class="about">{steps.caption(study.entry)}</p>
    </div>
    <Hands now={@now} before={@before}/>
    <Steps/>
    <p class="move">
      if study.step == 0 {
        "Start on {@now.note.label}."
      } else {
        {steps.describe_move(@before, @now)}
      }
    </p>
  </section>
}

fn turn_to(position: Int) {
  study.show(position)
  Window.scroll_into_view("entry-{position}")
}

view Controls() {
  live position = study.position else player.shown.entries.size

  <button
    class="ghost icon small"
    aria-label="Earlier note"
    disabled={@position == 0}
    on.click={turn_to(@position - 1)}
  >
    <Icon name={icons.chevron_left}/>
  </button>
  <button class="small" on.click={study.replay()}>"Replay"</button>
  <button
    class="ghost icon small"
    aria-label="Later note"
    disabled={@position + 1 >= player.shown.entries.size}
    on.click={turn_to(@position + 1)}
  >
    <Icon name={icons.chevron_right}/>
  </button>
}

view Steps() {
  <div class="steps" role="group" aria-label="Steps">
    for i, step in study.fingerings key i {
      <button
        class="plain"
        class.grace={step.leads_to is not none}
        aria-label="Step {i + 1}: {step.note.label}"
        aria-pressed={i == study.step}
        on.click={study.pause_at(i)}
      >
        <span>{step.note.label}</span>
      </button>
    }
  </div>
}
