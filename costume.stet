// An image that sprites can wear, with what's worked out about it once so that it's quick to use.

import ./color { Color }
import ./color_index { ColorBoxes }
import ./geometry { Point, Rect }
import ./image { Image }
import ./refusal { Refusal }

// Copies of a costume share its pixels, so any number of sprites can wear it.
pub type Costume { artwork: Frozen<Artwork> }

// `visible` is the box around the texels that aren't clear, and `opaque` around those that are
// opaque.
type Artwork { image: Image, center: Point, visible: Rect, opaque: Rect, boxes: ColorBoxes }

// Makes a costume that turns about the middle of its image.
pub fn Costume.new(take image: Image) -> Costume {
  middle = Point { x: F64(image.width) / 2.0, y: F64(image.height) / 2.0 }
  survey(image, middle)
}

// Makes a costume that turns about `center`, which is measured from the image's top left corner and
// may be outside it.
pub fn Costume.with_center(take image: Image, center: Point) -> Costume fails Refusal {
  if not center.is_in_range() { fail :bad_center }
  survey(image, center)
}

fn survey(take image: Image, center: Point) -> Costume {
  boxes = ColorBoxes(image)
  (visible, opaque) = (boxes.all_visible(), boxes.all_opaque())
  Costume { artwork: Frozen.of(Artwork { image, center, visible, opaque, boxes }) }
}

pub fn Costume.image(self) -> read Image { @artwork.image }
pub fn Costume.center(self) -> Point { @artwork.center }

internal fn Costume.visible_texels(self) -> Rect { @artwork.visible }
internal fn Costume.opaque_texels(self) -> Rect { @artwork.opaque }
internal fn Costume.sources_of(self, wanted: Color) -> Rect { @artwork.boxes.sources_of(wanted) }
