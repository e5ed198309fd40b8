// The piper's face, which is a gauge in its own way.
import ./bag { Bag }

type Mood = waiting | content | wincing | aghast

fn mood_of(pipe: Bag) -> Mood {
  match pipe.phase {
    :silent | :striking_in => :waiting
    :groaning => :aghast
    :sounding => if pipe.is_steady() { :content } else { :wincing }
  }
}

table brows(mood: Mood) -> Str {
  :waiting or :content => "M -22 -15 l 14 -2 M 22 -15 l -14 -2"
  :wincing             => "M -22 -17 l 14 5 M 22 -17 l -14 5"
  :aghast              => "M -23 -15 l 14 -6 M 23 -15 l -14 -6"
}

pub view Face(pipe: Bag) {
  live mood = mood_of(pipe)

  <g class="face {@mood.name}" class.puffed={pipe.is_blowing()} transform="translate(270 106)">
    <ellipse class="skin" rx="41" ry="9"/>
    <ellipse class="skin" rx="35" ry="39"/>
    <path class="hair" d="M -35 0 C -42 44 -16 60 0 66 C 16 60 42 44 35 0 C 26 26 -26 26 -35 0 Z"/>
    <circle class="cheek" cx="-21" cy="11" r="9"/>
    <circle class="cheek" cx="21" cy="11" r="9"/>
    <path
      class="moustache"
      d="M 0 13 C -10 9 -16 24 -27 22 C -18 32 -4 28 0 22 C 4 28 18 32 27 22 C 16 24 10 9 0 13 Z"
    />
    <ellipse fill="#e39a7c" cy="7" rx="7" ry="8"/>
    <Eyes mood={@mood}/>
    <path class="brows" d={brows(@mood)}/>
    <Bonnet/>
  </g>
}

view Eyes(mood: Mood) {
  match mood {
    :content => <path class="lids" d="M -20 -6 q 6 6 12 0 M 20 -6 q -6 6 -12 0"/>
    :wincing => <path class="lids" d="M -20 -8 l 10 4 l -10 3 M 20 -8 l -10 4 l 10 3"/>
    :waiting | :aghast => {
      for x in [-14, 14] {
        if mood == :aghast { <circle cx={x} cy="-6" r="7.5" fill="#fff"/> }
        <circle cx={x} cy="-5" r="3.2" fill="#2b1b12"/>
      }
    }
  }
}

view Bonnet() {
  <g transform="translate(0 -27) rotate(7)">
    <circle cx="6" cy="-33" r="8" fill="#d6392f"/>
    <path fill="#182247" d="M -33 -2 C -58 -16 -24 -30 6 -30 C 44 -30 62 -8 33 -2 Z"/>
    <path d="M -33 -2 H 33" stroke="#f3ecdc" stroke-width="8"/>
    <path d="M -33 -2 H 33" stroke="#d6392f" stroke-width="8" stroke-dasharray="6"/>
  </g>
}
