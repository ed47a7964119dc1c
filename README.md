# Is My Sprite Touching Blue
A stage for children's programs that answers color-touching questions about rotated, scaled sprites, by looking only at the few pixels that could matter. It holds layered sprites above a pen layer and a backdrop, draws the whole stage, and can highlight the contact.

Add it to a Stet program with `stet add PATH/TO/THIS/FOLDER kids/touching`, and then:

```stet
import kids/touching { Color, Costume, Image, Pose, Stage }

fn main() {
  blue = Color.rgb(0, 0, 255)
  green = Color.rgb(0, 180, 0)
  var stage = Stage(Image.painted(480, 360, (x, _) => if x < 240 { green } else { blue }))

  cat = stage.add(Costume(Image.filled(40, 40, Color.rgb(255, 150, 0))), Pose { x: 215.0, y: 180.0 })
  Console.print("{stage.is_touching(cat, blue)}")  // false

  stage.set_pose(cat, Pose { ..stage.pose(cat), degrees: 45.0 })
  Console.print("{stage.is_touching(cat, blue)}")  // true: a corner dips in the water

  raft = Costume(Image.filled(30, 30, Color.rgb(140, 90, 40)))
  _ = stage.add(raft, Pose { x: 250.0, y: 180.0 })
  Console.print("{stage.is_touching(cat, blue)}")  // false: the raft hides it
}
```

demo/main.stet walks a ladybug across a garden, and saves the last frame as garden.png. Build and run it with `stet build demo/main.stet -o tmp/demo && tmp/demo`.

## The calls
A sprite is touching a color when one of its opaque pixels is on a pixel that's exactly that color in `render_without`, the drawing of the stage that leaves the sprite out. Sprites in front of it count as well as those behind.

| To | Call |
|-|-|
| Make an image | `Image.from_rgba(width, height, bytes)`, `Image.filled` or `Image.painted`. Read one with `get(x, y)`, `pixels` or `to_rgba()` |
| Make a costume | `Costume(image)`, which turns about its middle, or `Costume.with_center(image, point)`. Copies share their pixels |
| Make a stage | `Stage(backdrop)`, which is the backdrop's size, and later `set_backdrop(image)` |
| Change the sprites | `add(costume, pose)`, `remove`, `set_pose`, `set_costume`, `set_visible`, `set_layer`, `bring_to_front`, `send_to_back` |
| Read them | `has`, `pose`, `costume`, `is_visible`, `layer`, `sprite_count` |
| Use the pen | `draw_line(from, to, width, color)`, `stamp(sprite)`, `clear_pen()` |
| Ask | `is_touching(sprite, color)`, or `contact(sprite, color)` for every touching pixel, in runs along rows |
| Draw | `render()`, `render_without(sprite)`, `render_contact(sprite, color, highlight)` |

Positions are in pixels from the stage's top left corner, with y downward. A `Pose` has `x`, `y`, `degrees` (clockwise), `size` (1.0 is the costume's own) and `is_mirrored`. Each pixel shows the costume's pixel that's under its center, with no smoothing.

The arithmetic sets some limits: an image's sides and a sprite's size go up to 16,384, and coordinates and pen widths to a billion. A call fails with a `Refusal` for a NaN, a number out of range or a sprite that has been removed. `Image.from_rgba` fails with a `BadImage`, while `filled` and `painted` panic on a side that's out of range.

## Speed
The stage is cut into tiles of 32 by 16 pixels. When a sprite moves, its row spans in each tile are traced into bit masks. A question skips the tiles where no mixture of the colors could be the wanted one. In the rest, it overlaps the spans from front to back, samples the few pixels that could still match, and stops at the first tile that has a hit. Drawing uses the same spans, so it never samples what's hidden.

bench/game.stet plays a busy game, in which 300 sprites each move and ask about four colors, and the stage is drawn, in every frame. It takes about 1.05 ms a frame, or 1.5 ms without AVX-512, and the whole program peaks at 3.3 MB.

All the times are for one core of a 3.4 GHz EPYC. These are from bench/main.stet, for soft-edged sprites 40 to 96 pixels across. Each range covers an absent color, a backdrop's color and a sprite's color.

| Stage | `is_touching` | `set_pose` | `render` |
|-|-|-|-|
| 480 by 360, 20 sprites | 0.05 to 0.3 µs | 1.1 µs | 0.09 ms |
| 480 by 360, 300 sprites | 0.05 to 0.8 µs | 1.2 µs | 0.22 ms |
| 1920 by 1080, 5,000 sprites | 0.07 to 2.4 µs | 3.3 µs | 4.3 ms |

A move takes time for each tile that the sprite is in, and the sprite keeps 144 bytes in each. A hidden sprite, or one that's in more than 512 tiles, costs neither, and is traced when it's needed instead. Making a costume or setting a backdrop surveys every pixel, so make costumes once, and reuse them.

## What's proved
- A call that adds, changes, reorders or removes a sprite, draws with the pen or sets the backdrop leaves the stage as it was if it's refused.
- Painting a color on an opaque one gives the nearest color to their exact mixture. Which colors are painted at a pixel is only tested.

Asking can't change the picture, because questions and drawings get the stage read-only, which the compiler enforces.

## What's only tested
- That answers, contacts and highlights agree with a full drawing without the asker, so that holes, soft edges and hidden colors don't count. tests/ compares them, and the drawing and the pen, with a plain stage that works out every pixel, on random scenes. test/large_stages.stet checks the built code against its own drawings at full size.
- That a sprite's row spans have exactly the pixels that its pose covers, and that the bounds on colors never rule out one that could be mixed.
- That no pose, center or line crashes the stage. Indexes and sums that aren't proved safe are checked at run time, apart from those in the two vector loops that find a pixel's place in a costume. They still can't read outside it.
