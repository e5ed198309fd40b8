// How each note of a finished run went.
import icons { Icon }
import ./run { Run, Verdict }

// Drawing thousands would stall the page, so the later ones wait to be asked for.
const notes_at_a_time = 150

// A long list scrolls, so the keyboard has to be able to reach it.
pub view Verdicts(run: Run) {
  var shown = notes_at_a_time

  <ol class="verdicts" aria-label="Each note's verdict" tabindex="0">
    for i in 0..min(@shown, run.verdicts.size) {
      verdict = run.verdicts[i]
      <li class={verdict.name}>
        <small>"{i + 1}"</small>
        <b>{run.times.notes[i].press.note.letter}</b>
        <Mark verdict={verdict}/>
        <span>{verdict.words}</span>
      </li>
    }
  </ol>
  if @shown < run.verdicts.size {
    <button class="small" on.click={@shown += notes_at_a_time}>"Later verdicts"</button>
  }
}

view Mark(verdict: Verdict) {
  match verdict {
    :on_time => <Icon name={icons.check}/>
    :early => <Icon name={icons.arrow_left}/>
    :late => <Icon name={icons.arrow_right}/>
    :missed => <Icon name={icons.x}/>
  }
}
