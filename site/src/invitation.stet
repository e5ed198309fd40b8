// Shows the tune that came in the page's link, if one did.
import router
import ./learning
import ./recital
import ./sharing
import ./tunes

pub view Invitation() {
  match sharing.from_fragment(router.fragment()) {
    :plain => {}
    :damaged => <p class="alert warning">
      "This link's tune is damaged. Ask for it again, or play your own."
    </p>
    :tune(notes) => {
      tune = tunes.homemade("A friend's tune", notes)
      <div class="alert invitation">
        <p>"Someone has sent you a tune of {notes.size.with_noun("note", "notes")}."</p>
        <button class="primary small" on.click={recital.start(tune)}>"Hear it"</button>
        <button class="small" on.click={learning.begin(tune)}>"Learn it"</button>
      </div>
    }
  }
}
