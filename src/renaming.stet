// The ways to rename the paints, so that a deal can recognize the last puzzle in other colors.
import ./cube { Paint }

// What each paint becomes. Different paints stay different.
pub data Renaming { red: Paint, blue: Paint, yellow: Paint }
  where red != blue and blue != yellow and yellow != red

pub const renamings = [
  Renaming { red: :red, blue: :blue, yellow: :yellow },
  Renaming { red: :red, blue: :yellow, yellow: :blue },
  Renaming { red: :blue, blue: :red, yellow: :yellow },
  Renaming { red: :blue, blue: :yellow, yellow: :red },
  Renaming { red: :yellow, blue: :red, yellow: :blue },
  Renaming { red: :yellow, blue: :blue, yellow: :red },
]

pub fn Renaming.apply(self, paint: Paint) -> Paint {
  match paint {
    :red => @red
    :blue => @blue
    :yellow => @yellow
  }
}
