// What a teacher would say about the bag just now.
import ./bag { Bag, Helpers }

pub table Advice | words: Str {
  strike_in      | "Take a breath to fill the bag."
  no_air         | "No air, no sound. Take a breath first."
  filling        | "Here come the drones…"
  breathe        | "The bag's running low. Breathe!"
  squeeze        | "That's flat. Squeeze harder."
  ease           | "That's sharp. Ease off."
  settling       | "Finding the pitch…"
  steady         | "Steady! Now play."
  wait_for_count | "Steady! Wait for the count."
  listen         | "Listen! Or play a key to take over."
  dying          | "The bag's empty. Urrrrgh…"
}

// Whose turn it is to be heard. The drum's lasts until a run's first note can be played.
pub type Turn = player | piper | drum

// `has_fingered_in_vain` is whether their last note went unheard.
pub fn about(pipe: Bag, helpers: Helpers, has_fingered_in_vain: Bool, turn: Turn) -> Advice {
  spec is_sounding = pipe.phase == :sounding
  spec needs_breath = pipe.air < 4_000 and pipe.lungs is not :blowing(_) and not helpers.breath
  spec can_tune = is_sounding and not needs_breath
  spec is_ready = can_tune and 9_600 <= pipe.pressure <= 10_400

  // Each piece of advice is given exactly when it applies, and air comes before tuning.
  claim (result == :strike_in) == (pipe.phase == :silent and not has_fingered_in_vain)
  claim (result == :no_air) == (pipe.phase == :silent and has_fingered_in_vain)
  claim (result == :filling) == (pipe.phase == :striking_in)
  claim (result == :dying) == (pipe.phase == :groaning)
  claim (result == :breathe) == (is_sounding and needs_breath)
  claim (result == :squeeze) == (can_tune and not helpers.arm and pipe.pressure < 9_600)
  claim (result == :ease) == (can_tune and not helpers.arm and pipe.pressure > 10_400)
  claim (result == :settling) == (can_tune and helpers.arm and not 9_600 <= pipe.pressure <= 10_400)
  claim (result == :steady) == (is_ready and turn == :player)
  claim (result == :listen) == (is_ready and turn == :piper)
  claim (result == :wait_for_count) == (is_ready and turn == :drum)

  match pipe.phase {
    :silent => if has_fingered_in_vain { :no_air } else { :strike_in }
    :striking_in => :filling
    :groaning => :dying
    :sounding if pipe.needs_breath(helpers) => :breathe
    :sounding if pipe.is_steady() => match turn {
      :player => :steady
      :piper => :listen
      :drum => :wait_for_count
    }
    :sounding if helpers.arm => :settling
    :sounding => if pipe.pressure < bag.true_pressure { :squeeze } else { :ease }
  }
}
