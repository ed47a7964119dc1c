// A stage for children's programs that answers color-touching questions about rotated, scaled
// sprites.

pub module

import idmap { Id, IdMap }
import ./color
import ./costume
import ./geometry { Rect }
import ./image
import ./placement
import ./refusal
import ./sprite { Sprite }

pub type Color = color.Color
pub type Image = image.Image
pub type Side = image.Side
pub type BadImage = image.BadImage
pub type Costume = costume.Costume
pub type Point = geometry.Point
pub type Pose = placement.Pose
pub type Refusal = refusal.Refusal

// Names a sprite of the stage that gave it out, or of a later copy of that stage.
pub type SpriteId { key: Id<Size> }

SpriteId is Equal

pub type Stage {
  ground: Image,
  sprites: List<Sprite>,  // These go from back to front.
  layers: IdMap<Size>,    // This has each sprite's place in `sprites`.
}

// Makes a stage that's the size of its backdrop. Behind the backdrop, the stage is white.
pub fn Stage.new(backdrop: Image) -> Stage {
  ground = Image.painted(backdrop.width, backdrop.height, (x, y) => {
    backdrop.row(y)[x].over_opaque(color.white)
  })

  Stage { ground, sprites: [], layers: IdMap.new() }
}

// Adds a visible sprite in front of all the others.
pub fn Stage.add(edit self, take outfit: Costume, pose: Pose) -> SpriteId fails Refusal {
  claim if fails { identical(self, old self) }

  if not pose.is_in_range() { fail :bad_pose }
  @sprites.push(Sprite(outfit, pose, true, @bounds()))
  SpriteId { key: @layers.add(@sprites.size - 1) }
}

// Draws the whole stage. Every pixel of the result is opaque.
pub fn Stage.render(self) -> Image {
  var picture = @ground
  for each in @sprites { each.draw(edit picture) }
  picture
}

fn Stage.bounds(self) -> Rect { Rect.of_image(@ground) }
