// What a teacher would say about the bag just now.
import ./bag { Bag }

pub table Advice | words: Str {
  strike_in      | "Take a breath to fill the bag."
  no_air         | "No air, no sound. Take a breath first."
  filling        | "Here come the drones…"
  breathe        | "The bag's running low. Breathe!"
  squeeze        | "That's flat. Squeeze harder."
  ease           | "That's sharp. Ease off."
  steady         | "Steady! Now play."
  listen         | "Listen! Or play a key to take over."
  dying          | "The bag's empty. Urrrrgh…"
}

// `has_fingered_in_vain` is whether their last note went unheard.
pub fn about(pipe: Bag, has_fingered_in_vain: Bool, is_listening: Bool) -> Advice {
  // Following it never makes the tuning worse.
  claim if result == :squeeze { pipe.pressure < bag.true_pressure }
  claim if result == :ease { pipe.pressure > bag.true_pressure }

  match pipe.phase {
    :silent => if has_fingered_in_vain { :no_air } else { :strike_in }
    :striking_in => :filling
    :groaning => :dying
    :sounding if pipe.is_low() => :breathe
    :sounding if pipe.is_steady() => if is_listening { :listen } else { :steady }
    :sounding => if pipe.pressure < bag.true_pressure { :squeeze } else { :ease }
  }
}
