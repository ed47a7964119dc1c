// Why the stage refused a call. A call that's refused changes nothing.

import ./geometry { max_distance }
import ./placement { max_size }

pub type Refusal = no_such_sprite | bad_center | bad_pose | bad_line | wrong_backdrop_size

Refusal is Shown {
  fn text(self) -> Text {
    match self {
      :no_such_sprite => "that sprite isn't on the stage"
      :bad_center => "a costume's center has to be within {max_distance} pixels of its corner"
      :bad_pose => "a pose needs an x and a y within {max_distance} of 0, a finite angle, "
        + "and a size from 0 to {max_size}"
      :bad_line => "a line needs ends within {max_distance} of 0, and a width from 1 to that"
      :wrong_backdrop_size => "a backdrop has to be the size of the stage"
    }
  }
}

// This isn't a case of Refusal, since a program that matches on those would no longer build.
pub data BadTolerance { tolerance: Int }

BadTolerance is Shown {
  fn text(self) -> Text { "a tolerance has to be from 0 to 255, and not {@tolerance}" }
}

// Nor is this, for the same reason.
pub data BadOpacity { opacity: Int }

BadOpacity is Shown {
  fn text(self) -> Text { "an opacity has to be from 0 to 255, and not {@opacity}" }
}
