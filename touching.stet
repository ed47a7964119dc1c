// A stage for children's programs that answers color-touching questions about rotated, scaled
// sprites.

pub module

import idmap { Id }
import ./color
import ./costume
import ./geometry { Rect }
import ./ground { Ground }
import ./image
import ./layers { Layers }
import ./painter
import ./placement
import ./question { Question }
import ./refusal
import ./sprite { Sprite }
import ./stroke { Stroke }

pub type Color = color.Color
pub type Image = image.Image
pub type Side = image.Side
pub type BadImage = image.BadImage
pub type Costume = costume.Costume
pub type Point = geometry.Point
pub type Pose = placement.Pose
pub type Refusal = refusal.Refusal
pub type Run = question.Run

// Names a sprite of the stage that gave it out, or of a later copy of that stage.
pub type SpriteId { key: Id<Sprite> }

SpriteId is Equal

pub type Stage { ground: Ground, layers: Layers }
  claim @ground.bounds == @layers.bounds and @ground.is_opaque()
  // After every change, each tile has the exact silhouette of each sprite that shows in it.
  claim @layers.is_current()

// Makes a stage that's the size of its backdrop. Behind the backdrop, the stage is white.
pub fn Stage.new(backdrop: Image) -> Stage {
  Stage { ground: Ground(backdrop), layers: Layers(Rect.of_image(backdrop)) }
}

// Changes the backdrop, and keeps what the pen has drawn.
pub fn Stage.set_backdrop(edit self, backdrop: Image) fails Refusal {
  claim if fails { identical(self, old self) }

  if Rect.of_image(backdrop) != @ground.bounds { fail :wrong_backdrop_size }
  @ground.set_backdrop(backdrop)
}

// Draws a line with round ends on the pen layer. If its ends are the same, it's a dot.
pub fn Stage.draw_line(edit self, from: Point, to: Point, width: Int, ink: Color) fails Refusal {
  claim if fails { identical(self, old self) }

  line = Stroke.between(from, to, width) else fail :bad_line
  @ground.draw_line(line, ink)
}

// Copies a sprite's pixels to the pen layer, even if it's hidden.
pub fn Stage.stamp(edit self, id: SpriteId) fails Refusal {
  claim succeeds == (old self).has(id)
  claim if fails { identical(self, old self) }

  @ground.stamp(@layers.sprites.at(@key_of(id)))
}

pub fn Stage.clear_pen(edit self) { @ground.clear_pen() }

// Adds a visible sprite in front of all the others.
pub fn Stage.add(edit self, take outfit: Costume, pose: Pose) -> SpriteId fails Refusal {
  claim succeeds == pose.is_in_range()
  claim if fails { identical(self, old self) }

  if not pose.is_in_range() { fail :bad_pose }
  SpriteId { key: @layers.add(outfit, pose) }
}

// Takes a sprite off the stage. Its id is never used again.
pub fn Stage.remove(edit self, id: SpriteId) fails Refusal {
  claim fails == not (old self).has(id)
  claim if fails { identical(self, old self) } else { not @has(id) }

  @layers.remove(@key_of(id))
}

pub fn Stage.has(self, id: SpriteId) -> Bool { @layers.sprites.has(id.key) }

inline fn Stage.key_of(self, id: SpriteId) -> Id<Sprite> fails Refusal {
  if not @has(id) { fail :no_such_sprite }
  id.key
}

pub fn Stage.sprite_count(self) -> Size { @layers.sprites.size() }

pub fn Stage.pose(self, id: SpriteId) -> Pose fails Refusal { @layers.sprites.at(@key_of(id)).pose }

pub fn Stage.set_pose(edit self, id: SpriteId, pose: Pose) fails Refusal {
  claim succeeds == ((old self).has(id) and pose.is_in_range())
  claim if fails { identical(self, old self) }

  key = @key_of(id)
  if not pose.is_in_range() { fail :bad_pose }
  @layers.set_pose(key, pose)
}

pub fn Stage.costume(self, id: SpriteId) -> Costume fails Refusal {
  @layers.sprites.at(@key_of(id)).costume
}

pub fn Stage.set_costume(edit self, id: SpriteId, take outfit: Costume) fails Refusal {
  claim succeeds == (old self).has(id)
  claim if fails { identical(self, old self) }

  @layers.set_costume(@key_of(id), outfit)
}

pub fn Stage.is_visible(self, id: SpriteId) -> Bool fails Refusal {
  @layers.sprites.at(@key_of(id)).is_visible
}

// A hidden sprite isn't drawn and hides nothing, but it keeps its layer.
pub fn Stage.set_visible(edit self, id: SpriteId, is_visible: Bool) fails Refusal {
  claim succeeds == (old self).has(id)
  claim if fails { identical(self, old self) }

  @layers.set_visible(@key_of(id), is_visible)
}

// Returns how many sprites are behind this one.
pub fn Stage.layer(self, id: SpriteId) -> Size fails Refusal {
  @layers.sprites.at(@key_of(id)).layer
}

// Moves a sprite so that `layer` others are behind it, and keeps those in their order. A layer
// beyond the back or the front means the back or the front.
pub fn Stage.set_layer(edit self, id: SpriteId, layer: Int) fails Refusal {
  claim succeeds == (old self).has(id)
  claim if fails { identical(self, old self) }

  key = @key_of(id)
  @layers.set_layer(key, layer.clamp(0, @sprite_count() - 1))
}

pub fn Stage.bring_to_front(edit self, id: SpriteId) fails Refusal {
  claim if fails { identical(self, old self) }

  @set_layer(id, @sprite_count() - 1)
}

pub fn Stage.send_to_back(edit self, id: SpriteId) fails Refusal {
  claim if fails { identical(self, old self) }

  @set_layer(id, 0)
}

// Whether any opaque pixel of a sprite is on a pixel that `render_without` makes exactly `wanted`.
// The other sprites count whether they're in front of this one or behind it. It can ask while it's
// hidden.
pub fn Stage.is_touching(self, id: SpriteId, wanted: Color) -> Bool fails Refusal {
  Question { ground: @ground, layers: @layers, asker: @key_of(id), wanted }.has_contact()
}

// Returns all the pixels that make `is_touching` true, from the top row down and from left to
// right.
pub fn Stage.contact(self, id: SpriteId, wanted: Color) -> List<Run> fails Refusal {
  Question { ground: @ground, layers: @layers, asker: @key_of(id), wanted }.contact()
}

// Draws the whole stage. Every pixel of the result is opaque.
pub fn Stage.render(self) -> Image { painter.render(@ground, @layers, none) }

// Draws the stage as it would be if one sprite were hidden. That's the picture that it asks about.
pub fn Stage.render_without(self, id: SpriteId) -> Image fails Refusal {
  painter.render(@ground, @layers, @key_of(id))
}

// Draws the whole stage, and then paints `highlight`, which may be translucent, over the contact.
pub fn Stage.render_contact(self, id: SpriteId, wanted: Color, highlight: Color) -> Image
    fails Refusal {
  runs = @contact(id, wanted)
  var picture = @render()
  for run in runs {
    for edit pixel in picture.row(run.y)[run.start..run.end] {
      pixel = highlight.over_opaque(pixel)
    }
  }

  picture
}
