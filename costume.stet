// An image that sprites can wear, with what's worked out about it once so that it's quick to use.

import ./color { Color }
import ./extent { Extent }
import ./geometry { Point, Rect }
import ./image { Image, Side }
import ./palette { Palette }
import ./placement { Placement, Pose }
import ./refusal { Refusal }
import ./silhouette { Shape }
import ./texels { Texels }
import ./tile { Pixel }

// Copies of a costume share its pixels, so any number of sprites can wear it.
pub type Costume { artwork: Frozen<Artwork> }

type Artwork {
  width: Side,
  height: Side,
  texels: Texels,
  center: Point,
  visible: Extent,
  shape: Shape,
  palette: Palette,
  image: ProofOnly<Image>,  // What all the rest was worked out from.
}
  claim @width == @image.width and @height == @image.height and @texels.are(@image.pixels)
  claim @center.is_in_range()
  claim @visible.holds(@image) and @shape.image == @image and @palette.describes(@image)

// The image that the costume was made from.
internal spec fn Costume.source(self) -> Image { @artwork.image }

// Whether two costumes have the same size and center.
internal spec fn Costume.has_frame_of(self, other: Costume) -> Bool {
  @width() == other.width() and @height() == other.height() and identical(@center(), other.center())
}

// Makes a costume that turns about the middle of its image.
pub fn Costume.new(image: Image) -> Costume {
  claim never panics
  claim result.source() == image
  claim result.center() == Point { x: F64(image.width) / 2.0, y: F64(image.height) / 2.0 }

  middle = Point { x: F64(image.width) / 2.0, y: F64(image.height) / 2.0 }
  survey(image, middle)
}

// Makes a costume that turns about `center`, which is measured from the image's top left corner and
// may be outside it.
pub fn Costume.with_center(image: Image, center: Point) -> Costume fails Refusal {
  claim never panics
  claim succeeds == center.is_in_range()
  claim if succeeds {
    result.source() == image and identical(result.center(), center)
  }

  if not center.is_in_range() { fail :bad_center }
  survey(image, center)
}

fn survey(image: Image, center: Point) -> Costume {
  proved require center.is_in_range()
  claim result.source() == image and identical(result.center(), center)

  artwork = Artwork {
    width: image.width,
    height: image.height,
    texels: Texels(image.pixels),
    center,
    visible: Extent(image),
    shape: Shape(image),
    palette: Palette(image),
    image: proof_only(image),
  }

  Costume { artwork: Frozen.of(artwork) }
}

pub fn Costume.width(self) -> Side { @artwork.width }
pub fn Costume.height(self) -> Side { @artwork.height }
pub fn Costume.center(self) -> Point { @artwork.center }

// Returns the color of a texel. Outside the costume, that's clear.
pub fn Costume.color_at(self, x: Int, y: Int) -> Color {
  claim result == @source().color_at(x, y)
  claim never panics

  is_inside = 0 <= x < @width() and 0 <= y < @height()
  if is_inside { @artwork.texels.at(y * @width() + x) } else { color.clear }
}

// Returns a copy of the image that the costume was made from.
pub fn Costume.image(self) -> Image {
  Image.painted(@width(), @height(), (x, y) => @color_at(x, y))
}

internal fn Costume.texels(self) -> read Texels {
  claim result.are(@source().pixels)

  @artwork.texels
}

internal fn Costume.shape(self) -> read Shape {
  claim result.image == @source()

  @artwork.shape
}

internal fn Costume.palette(self) -> read Palette {
  claim result.describes(@source())

  @artwork.palette
}

internal fn Costume.place(self, pose: Pose, stage: Rect) -> Placement {
  proved require pose.is_in_range()

  // The area has all that the costume shows on the stage.
  claim result.area.is_part_of(stage)
  claim every pixel: Pixel {
    if pixel.is_in(stage) and not pixel.is_in(result.area) {
      result.color_at(@source(), pixel).is_clear()
    }
  }

  Placement(pose, @width(), @height(), @artwork.center, @artwork.visible, stage)
}
