// A stage for children's programs that answers color-touching questions about rotated, scaled
// sprites.

pub module

part rules, proofs/rules

import idmap { Id }
import ./color
import ./costume
import ./geometry { Rect }
import ./ground { Ground }
import ./image
import ./layers { Layers }
import ./painter
import ./placement
import ./query { Wanted }
import ./question { Question }
import ./refusal
import ./runs
import ./scene { Scene }
import ./sprite { Sprite }
import ./stroke { Stroke }
import ./tile { Pixel }

pub type Color = color.Color
pub type Image = image.Image
pub type Side = image.Side
pub type BadImage = image.BadImage
pub type Costume = costume.Costume
pub type Point = geometry.Point
pub type Pose = placement.Pose
pub type Query = query.Query
pub type Refusal = refusal.Refusal
pub type BadTolerance = refusal.BadTolerance
pub type BadOpacity = refusal.BadOpacity
pub type Run = runs.Run

// Names a sprite of the stage that gave it out, or of a later copy of that stage.
pub type SpriteId { key: Id<Sprite> }

SpriteId is Equal

pub type Stage { ground: Ground, layers: Layers }
  claim @ground.bounds == @layers.bounds and @ground.is_opaque()
  // After every change, each tile has the exact silhouette of each sprite that shows in it.
  claim @layers.is_current()

spec fn Stage.sprite(self, id: SpriteId) -> Sprite {
  require @has(id)

  @layers.sprites.at(id.key)
}

// Whether an id names a sprite with this costume, pose, visibility and opacity.
spec fn Stage.names(
  self,
  id: SpriteId,
  outfit: Costume,
  pose: Pose,
  is_visible: Bool,
  opacity: Int,
) -> Bool {
  @has(id)
    and identical(@sprite(id).costume, outfit)
    and identical(@sprite(id).pose, pose)
    and @sprite(id).is_visible == is_visible
    and @sprite(id).opacity == opacity
}

// Whether an id names the same sprite as before, or still names none. Its layer may have changed.
spec fn Stage.keeps(self, before: Stage, id: SpriteId) -> Bool {
  if not before.has(id) { return not @has(id) }
  was = before.sprite(id)
  @names(id, was.costume, was.pose, was.is_visible, was.opacity)
}

// Whether the backdrop, the pen layer and the other sprites are as they were, in the same order.
spec fn Stage.keeps_all_but(self, before: Stage, id: SpriteId) -> Bool {
  identical(@ground, before.ground)
    and (every other: SpriteId { other == id or @keeps(before, other) })
    and every a: SpriteId {
      every b: SpriteId {
        if a != id and b != id and @has(a) and @has(b) {
          (@sprite(a).layer < @sprite(b).layer) == (before.sprite(a).layer < before.sprite(b).layer)
        }
      }
    }
}

// Whether all that has changed is one sprite's costume, pose, visibility or opacity.
spec fn Stage.alters_only(self, before: Stage, id: SpriteId) -> Bool {
  @keeps_all_but(before, id)
    and @sprite_count() == before.sprite_count()
    and every other: SpriteId {
      if @has(other) {
        before.has(other) and @sprite(other).layer == before.sprite(other).layer
      }
    }
}

// Whether all that has changed is that one sprite has moved to this layer.
spec fn Stage.reorders_only(self, before: Stage, id: SpriteId, layer: Int) -> Bool {
  @keeps_all_but(before, id)
    and @keeps(before, id)
    and @sprite_count() == before.sprite_count()
    and @has(id)
    and @sprite(id).layer == layer
}

// Whether the sprites and the backdrop are as they were.
spec fn Stage.changes_only_pen(self, before: Stage) -> Bool {
  identical(@layers, before.layers) and @ground.has_backdrop_of(before.ground)
}

// Makes a stage that's the size of its backdrop. Behind the backdrop, the stage is white.
pub fn Stage.new(backdrop: Image) -> Stage {
  claim never panics
  claim result.sprite_count() == 0 and result.ground.has_backdrop(backdrop)
  claim every pixel: Pixel { result.ground.pen_at(pixel) == color.clear }

  Stage { ground: Ground(backdrop), layers: Layers(Rect.of_image(backdrop)) }
}

// Changes the backdrop, and keeps what the pen has drawn.
pub fn Stage.set_backdrop(edit self, backdrop: Image) fails Refusal {
  claim never panics
  claim succeeds == (Rect.of_image(backdrop) == old @ground.bounds)
  claim if fails { identical(self, old self) }
  claim if succeeds {
    @ground.has_backdrop(backdrop) and identical(@layers, old @layers)
  }

  claim every pixel: Pixel { @ground.pen_at(pixel) == (old @ground).pen_at(pixel) }

  if Rect.of_image(backdrop) != @ground.bounds { fail :wrong_backdrop_size }
  @ground.set_backdrop(backdrop)
}

// Draws a line with round ends on the pen layer. If its ends are the same, it's a dot.
pub fn Stage.draw_line(edit self, from: Point, to: Point, width: Int, ink: Color) fails Refusal {
  claim never panics
  claim succeeds == (from.is_in_range() and to.is_in_range() and 1 <= width <= 1_000_000_000)
  claim if fails { identical(self, old self) } else { @changes_only_pen(old self) }
  claim if Stroke.between(from, to, width) is some(line) {
    every pixel: Pixel {
      @ground.is_inked(
        old @ground,
        pixel,
        if line.has(@ground.bounds, pixel) { ink } else { color.clear },
      )
    }
  }

  line = Stroke.between(from, to, width) else fail :bad_line
  @ground.draw_line(line, ink)
}

// Copies a sprite's pixels to the pen layer, as faded as it is, even if it's hidden.
pub fn Stage.stamp(edit self, id: SpriteId) fails Refusal {
  claim never panics
  claim succeeds == (old self).has(id)
  claim if fails { identical(self, old self) } else { @changes_only_pen(old self) }
  claim if succeeds {
    every pixel: Pixel {
      @ground.is_inked(old @ground, pixel, @sprite(id).ink_at(pixel))
    }
  }

  @ground.stamp(@layers.sprites.at(@key_of(id)))
}

pub fn Stage.clear_pen(edit self) {
  claim never panics
  claim @changes_only_pen(old self) and every pixel: Pixel { @ground.pen_at(pixel) == color.clear }

  @ground.clear_pen()
}

// Adds a visible sprite in front of all the others.
pub fn Stage.add(edit self, take outfit: Costume, pose: Pose) -> SpriteId fails Refusal {
  claim never panics except [placement.axes]
  claim succeeds == pose.is_in_range()
  claim if fails { identical(self, old self) }
  claim if succeeds {
    not (old self).has(result)
      and @names(result, outfit, pose, true, 255)
      and @keeps_all_but(old self, result)
  }

  claim if succeeds {
    @sprite(result).layer == old @sprite_count() and @sprite_count() == old @sprite_count() + 1
  }

  if not pose.is_in_range() { fail :bad_pose }
  SpriteId { key: @layers.add(outfit, pose) }
}

// Takes a sprite off the stage. Its id is never used again.
pub fn Stage.remove(edit self, id: SpriteId) fails Refusal {
  claim never panics
  claim fails == not (old self).has(id)
  claim if fails { identical(self, old self) } else { not @has(id) }
  claim if succeeds {
    @keeps_all_but(old self, id) and @sprite_count() == old @sprite_count() - 1
  }

  @layers.remove(@key_of(id))
}

pub fn Stage.has(self, id: SpriteId) -> Bool { @layers.sprites.has(id.key) }

inline fn Stage.key_of(self, id: SpriteId) -> Id<Sprite> fails Refusal {
  if not @has(id) { fail :no_such_sprite }
  id.key
}

pub fn Stage.sprite_count(self) -> Size { @layers.sprites.size() }

pub fn Stage.pose(self, id: SpriteId) -> Pose fails Refusal {
  claim never panics
  claim succeeds == @has(id)
  claim if succeeds { identical(result, @sprite(id).pose) }

  @layers.sprites.at(@key_of(id)).pose
}

pub fn Stage.set_pose(edit self, id: SpriteId, pose: Pose) fails Refusal {
  claim never panics except [placement.axes]
  claim succeeds == ((old self).has(id) and pose.is_in_range())
  claim if fails { identical(self, old self) }
  claim if succeeds {
    was = (old self).sprite(id)
    @names(id, was.costume, pose, was.is_visible, was.opacity) and @alters_only(old self, id)
  }

  key = @key_of(id)
  if not pose.is_in_range() { fail :bad_pose }
  @layers.set_pose(key, pose)
}

pub fn Stage.costume(self, id: SpriteId) -> Costume fails Refusal {
  claim never panics
  claim succeeds == @has(id)
  claim if succeeds { identical(result, @sprite(id).costume) }

  @layers.sprites.at(@key_of(id)).costume
}

pub fn Stage.set_costume(edit self, id: SpriteId, take outfit: Costume) fails Refusal {
  claim never panics except [placement.axes]
  claim succeeds == (old self).has(id)
  claim if fails { identical(self, old self) }
  claim if succeeds {
    was = (old self).sprite(id)
    @names(id, outfit, was.pose, was.is_visible, was.opacity) and @alters_only(old self, id)
  }

  @layers.set_costume(@key_of(id), outfit)
}

pub fn Stage.is_visible(self, id: SpriteId) -> Bool fails Refusal {
  claim never panics
  claim succeeds == @has(id)
  claim if succeeds { result == @sprite(id).is_visible }

  @layers.sprites.at(@key_of(id)).is_visible
}

// A hidden sprite isn't drawn and hides nothing, but it keeps its layer.
pub fn Stage.set_visible(edit self, id: SpriteId, is_visible: Bool) fails Refusal {
  claim never panics
  claim succeeds == (old self).has(id)
  claim if fails { identical(self, old self) }
  claim if succeeds {
    was = (old self).sprite(id)
    @names(id, was.costume, was.pose, is_visible, was.opacity) and @alters_only(old self, id)
  }

  @layers.set_visible(@key_of(id), is_visible)
}

// Returns a number from 0 to 255. It's an Int, so that a program can step past either end and be
// refused, and not overflow.
pub fn Stage.opacity(self, id: SpriteId) -> Int fails Refusal {
  claim never panics
  claim succeeds == @has(id)
  claim if succeeds { result == @sprite(id).opacity }

  @layers.sprites.at(@key_of(id)).opacity
}

// Fades a sprite, from 255 for not at all to 0 for completely. It's drawn and stamped with its
// costume's alphas scaled by that, but it still asks with the costume as it is.
pub fn Stage.set_opacity(edit self, id: SpriteId, opacity: Int) fails Refusal | BadOpacity {
  claim never panics
  claim succeeds == ((old self).has(id) and 0 <= opacity <= 255)
  claim if not (old self).has(id) { fails Refusal.no_such_sprite }
  claim if fails { identical(self, old self) }
  claim if succeeds {
    was = (old self).sprite(id)
    @names(id, was.costume, was.pose, was.is_visible, opacity) and @alters_only(old self, id)
  }

  key = @key_of(id)
  @layers.set_opacity(key, u8.of(opacity) else fail BadOpacity { opacity })
}

// Returns how many sprites are behind this one.
pub fn Stage.layer(self, id: SpriteId) -> Size fails Refusal {
  claim never panics
  claim succeeds == @has(id)
  claim if succeeds { result == @sprite(id).layer and result < @sprite_count() }
  claim if succeeds {
    every other: SpriteId {
      if other != id and @has(other) { @sprite(other).layer != result }
    }
  }

  @layers.sprites.at(@key_of(id)).layer
}

// Moves a sprite so that `layer` others are behind it, and keeps those in their order. A layer
// beyond the back or the front means the back or the front.
pub fn Stage.set_layer(edit self, id: SpriteId, layer: Int) fails Refusal {
  claim never panics
  claim succeeds == (old self).has(id)
  claim if fails { identical(self, old self) }
  claim if succeeds {
    @reorders_only(old self, id, max(0, min(layer, @sprite_count() - 1)))
  }

  key = @key_of(id)
  @layers.set_layer(key, layer.clamp(0, @sprite_count() - 1))
}

pub fn Stage.bring_to_front(edit self, id: SpriteId) fails Refusal {
  claim never panics
  claim succeeds == (old self).has(id)
  claim if fails {
    identical(self, old self)
  } else {
    @reorders_only(old self, id, @sprite_count() - 1)
  }

  @set_layer(id, @sprite_count() - 1)
}

pub fn Stage.send_to_back(edit self, id: SpriteId) fails Refusal {
  claim never panics
  claim succeeds == (old self).has(id)
  claim if fails { identical(self, old self) } else { @reorders_only(old self, id, 0) }

  @set_layer(id, 0)
}

inline fn Stage.scene(self, left_out: Id<Sprite>?) -> Scene { Scene(@ground, @layers, left_out) }

// Whether a pixel matches a color. This is the README's rule, and no code calls it.
spec fn is_match(shade: Color, named: Color, tolerance: Int) -> Bool {
  named.is_opaque()
    and -tolerance <= shade.red() - named.red() <= tolerance
    and -tolerance <= shade.green() - named.green() <= tolerance
    and -tolerance <= shade.blue() - named.blue() <= tolerance
}

// Whether a query is after a color that's seen on the stage.
spec fn is_sought(wanted: Query, seen: Color) -> Bool {
  is_match(seen, wanted.color, wanted.tolerance) != wanted.is_anything_but
}

// Whether a sprite is opaque at a pixel, and matches any color of its own that the query names.
spec fn Stage.asks_at(self, id: SpriteId, wanted: Query, pixel: Pixel) -> Bool {
  if not @has(id) { return false }
  mine = @sprite(id).color_at(pixel)
  own = wanted.own else return mine.is_opaque()
  mine.is_opaque() and is_match(mine, own, wanted.own_tolerance)
}

// Whether a sprite asks at a pixel, and the stage without it has a wanted color there.
spec fn Stage.touches(self, id: SpriteId, wanted: Query, pixel: Pixel) -> Bool {
  @asks_at(id, wanted, pixel) and is_sought(wanted, @scene(id.key).color_at(pixel))
}

inline fn Stage.question<W: Wanted>(self, id: SpriteId, wanted: W) -> Question
    fails Refusal | W.Failure {
  key = @key_of(id)
  wanted.check()
  Question(@scene(key), key, wanted.query().shades(), wanted.query().own_shades())
}

// Whether any opaque pixel of a sprite is on a pixel that `render_without` makes `wanted`, which is
// an exact Color or a Query. The other sprites count whether they're in front of this one or behind
// it. It can ask while it's hidden.
pub simd fn Stage.is_touching<W: Wanted>(self, id: SpriteId, wanted: W) -> Bool
    fails Refusal | W.Failure {
  claim never panics
  claim succeeds == (@has(id) and wanted.query().is_in_range())
  claim if not @has(id) { fails Refusal.no_such_sprite }
  claim if succeeds {
    result == any pixel: Pixel { @touches(id, wanted.query(), pixel) }
  }

  @question(id, wanted).has_contact()
}

// Returns all the pixels that make `is_touching` true, from the top row down and from left to
// right.
pub simd fn Stage.contact<W: Wanted>(self, id: SpriteId, wanted: W) -> List<Run>
    fails Refusal | W.Failure {
  claim never panics
  claim succeeds == (@has(id) and wanted.query().is_in_range())
  claim if not @has(id) { fails Refusal.no_such_sprite }
  claim if succeeds { runs.are_tidy(result) }
  claim if succeeds {
    every pixel: Pixel {
      runs.have(result, pixel) == @touches(id, wanted.query(), pixel)
    }
  }

  @question(id, wanted).contact()
}

// Draws the whole stage. Every pixel of the result is opaque.
pub fn Stage.render(self) -> Image {
  claim never panics
  claim @scene(none).is_drawn_in(result)

  painter.render(@scene(none))
}

// Draws the stage as it would be if one sprite were hidden. That's the picture that it asks about.
pub fn Stage.render_without(self, id: SpriteId) -> Image fails Refusal {
  claim never panics
  claim succeeds == @has(id)
  claim if succeeds { @scene(id.key).is_drawn_in(result) }

  painter.render(@scene(@key_of(id)))
}

// Draws the whole stage, and then paints `highlight`, which may be translucent, over the contact.
pub fn Stage.render_contact<W: Wanted>(self, id: SpriteId, wanted: W, highlight: Color) -> Image
    fails Refusal | W.Failure {
  claim never panics
  claim succeeds == (@has(id) and wanted.query().is_in_range())
  claim if not @has(id) { fails Refusal.no_such_sprite }
  claim if succeeds {
    Rect.of_image(result) == @ground.bounds and every pixel: Pixel {
      usual = @scene(none).color_at(pixel)
      if pixel.is_in(@ground.bounds) {
        result.at(pixel)
          == if @touches(id, wanted.query(), pixel) { highlight.over_opaque(usual) } else { usual }
      }
    }
  }

  contact = @contact(id, wanted)
  var picture = @render()
  prove every run in contact { run.y < picture.height and run.end <= picture.width } by {
    prove runs.have(contact, Pixel { x: run.end - 1, y: run.y })
  }

  runs.paint(contact, highlight, edit picture)
  picture
}
