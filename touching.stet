// A stage for children's programs that answers color-touching questions about rotated, scaled
// sprites.

pub module

import ./color
import ./image

pub type Side = image.Side

pub type Color = color.Color
pub type Image = image.Image
pub type BadImage = image.BadImage
