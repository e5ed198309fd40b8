// How each note of a finished run went.
import icons { Icon }
import ./run { Run, Verdict }

// A long list scrolls, so the keyboard has to be able to reach it.
pub view Verdicts(run: Run) {
  <ol class="verdicts" aria-label="Each note's verdict" tabindex="0">
    for i, verdict in run.verdicts key i {
      <li class={verdict.name}>
        <small>"{i + 1}"</small>
        <b>{run.times.beats[i].press.note.letter}</b>
        <Mark verdict={verdict}/>
        <span>{verdict.words}</span>
      </li>
    }
  </ol>
}

view Mark(verdict: Verdict) {
  match verdict {
    :on_time => <Icon name={icons.check}/>
    :early => <Icon name={icons.arrow_left}/>
    :late => <Icon name={icons.arrow_right}/>
    :missed => <Icon name={icons.x}/>
  }
}
