# Is My Sprite Touching Blue
This package is a stage for children's programs. It holds sprites that can move, turn, grow and fade, above a pen layer and a backdrop, and it answers the question that games ask all the time: is my sprite touching this color? Drawing the whole stage for each question would be too slow, so it looks only at the few pixels that could matter, and gives the same answer. It can also draw the stage, and highlight where a sprite touches.

## Asking about a color
Add the package to a Stet program with `stet add PATH/TO/THIS/FOLDER kids/touching`. Then make a stage from a backdrop, add your sprites, and ask.

```stet
import kids/touching { Color, Costume, Image, Pose, Stage }

fn main() {
  blue = Color.rgb(0, 0, 255)
  green = Color.rgb(0, 180, 0)
  var stage = Stage(Image.painted(480, 360, (x, _) => if x < 240 { green } else { blue }))

  cat = stage.add(Costume(Image.filled(40, 40, Color.rgb(255, 150, 0))), Pose { x: 215.0, y: 180.0 })
  Console.print("{stage.is_touching(cat, blue)}")  // false

  stage.set_pose(cat, Pose { ..stage.pose(cat), degrees: 45.0 })
  Console.print("{stage.is_touching(cat, blue)}")  // true: a corner dips in the water

  raft = Costume(Image.filled(30, 30, Color.rgb(140, 90, 40)))
  _ = stage.add(raft, Pose { x: 250.0, y: 180.0 })
  Console.print("{stage.is_touching(cat, blue)}")  // false: the raft hides it
}
```

A sprite is touching a color when one of its opaque pixels is on a pixel of exactly that color, in a drawing of the stage that leaves the sprite out. Sprites in front of it count as well as those behind. Only an alpha of 255 is opaque, so a sprite's holes and soft edges don't touch, and nor does any part of it that's off the stage.

For a longer example, demo/main.stet walks a ladybug across a garden, and saves the last frame as garden.png. Build and run it with `stet build demo/main.stet -o tmp/demo && tmp/demo`.

## The calls
| To | Call |
|-|-|
| Make an image | `Image.from_rgba(width, height, bytes)`, `Image.filled` or `Image.painted`. Read one with `get(x, y)`, `pixels` or `to_rgba()` |
| Make a costume | `Costume(image)`, which turns about its middle, or `Costume.with_center(image, point)`. Copies share their pixels |
| Make a stage | `Stage(backdrop)`, which is the backdrop's size, and later `set_backdrop(image)`. Behind the backdrop, the stage is white |
| Change the sprites | `add(costume, pose)`, `remove`, `set_pose`, `set_costume`, `set_visible`, `set_opacity`, `set_layer`, `bring_to_front`, `send_to_back` |
| Read them | `has`, `pose`, `costume`, `is_visible`, `opacity`, `layer`, `sprite_count` |
| Use the pen | `draw_line(from, to, width, color)`, `stamp(sprite)`, `clear_pen()` |
| Ask | `is_touching(sprite, color)`, or `contact(sprite, color)` for every touching pixel, in runs along rows. For more options, pass a `Query` in place of the color |
| Draw | `render()`, `render_without(sprite)`, `render_contact(sprite, color, highlight)` |

Positions are in pixels from the stage's top left corner, with y downward. A `Pose` has `x`, `y`, `degrees` (clockwise), `size` (1.0 is the costume's own) and `is_mirrored`. Each pixel of the stage shows the costume's pixel that's under its center, with no smoothing. A call that's given a removed sprite, or a number that's out of range, fails and changes nothing. [Limits and refusals](#limits-and-refusals) has the details.

## Shades, part of a sprite, and anything but a color
`is_touching`, `contact` and `render_contact` each take a `Query` in place of a color. Its options work alone or in any combination.

```stet
import kids/touching { Color, Costume, Image, Pose, Query, Stage }

fn main() {
  (black, orange) = (Color.rgb(0, 0, 0), Color.rgb(255, 150, 0))
  (brown, sky) = (Color.rgb(140, 90, 40), Color.rgb(150, 200, 250))

  // A shaded sky, between a brown ceiling and a brown floor.
  var stage = Stage(Image.painted(200, 200, (_, y) => {
    if 20 <= y < 180 { Color.rgb(u8(140 + y / 10), 200, 250) } else { brown }
  }))

  shod = Costume(Image.painted(40, 40, (_, y) => if y >= 38 { black } else { orange }))
  hero = stage.add(shod, Pose { x: 100.0, y: 39.0 })
  Console.print("{stage.is_touching(hero, sky)}")  // false: it's darker up here
  Console.print("{stage.is_touching(hero, Query { color: sky, tolerance: 10 })}")  // true

  bumping = Query { color: sky, tolerance: 10, is_anything_but: true }
  standing = Query { color: brown, own: black }
  Console.print("{stage.is_touching(hero, bumping)}")   // true: its head is in the ceiling
  Console.print("{stage.is_touching(hero, standing)}")  // false: its shoes aren't

  stage.set_pose(hero, Pose { x: 100.0, y: 161.0 })
  Console.print("{stage.is_touching(hero, standing)}")  // true
}
```

| Field | Default | What it does |
|-|-|-|
| `color` | | The wanted color. It's compared with what's seen on the stage without the sprite, after all mixing |
| `tolerance` | 0 | A pixel matches when its red, its green and its blue each differ from the color's by no more than this |
| `is_anything_but` | false | Just the stage's pixels that don't match count. The part of a sprite that's off the stage still touches nothing |
| `own` | none | Only the sprite's opaque pixels that match this color can touch. That goes by the costume that it's wearing, whatever is in front of it. If none match, it touches nothing |
| `own_tolerance` | 0 | The tolerance for `own` |

A color that isn't opaque matches nothing, at any tolerance.

## Fading
Each sprite has an opacity, a whole number from 0 to 255, and a new sprite's is 255. Set it with `set_opacity`, and read it with `opacity`.

```stet
import kids/touching { Color, Costume, Image, Pose, Stage }

fn main() {
  (blue, red) = (Color.rgb(0, 0, 255), Color.rgb(255, 0, 0))
  var stage = Stage(Image.filled(200, 200, blue))
  hero = stage.add(Costume(Image.filled(96, 96, red)), Pose { x: 100.0, y: 100.0 })

  stage.set_opacity(hero, 128)
  Console.print("{stage.render().get(100, 100) == Color.rgb(128, 0, 127)}")  // true
  Console.print("{stage.is_touching(hero, blue)}")  // true: it's still in the water

  stage.set_opacity(hero, stage.opacity(hero) - 128)
  Console.print("{stage.is_touching(hero, blue)}")  // true, though it can't be seen
}
```

- **It's drawn and stamped** as if each of its costume's alphas were multiplied by the opacity, divided by 255 and rounded to the nearest whole number. Red, green and blue stay as they are. A stamp stays as faded as the sprite was.
- **It asks** with the same pixels and colors of its own as an unfaded sprite, even at 0. Its costume decides which of them are opaque.
- **Other sprites see it as it's drawn.** On a faded raft, they touch its mixture with the water, and at 0 they touch the water.
- **It keeps its opacity** when it's moved, dressed, hidden, shown or put in another layer. Its costume reads back unchanged, and other sprites that wear it don't fade.

## The pen
The pen layer is in front of the backdrop and behind every sprite, and it stays when the backdrop changes. `draw_line` draws on it with round ends and hard edges, `stamp` copies a sprite's pixels to it, and `clear_pen` wipes it. Sprites touch its colors like any others. To center a sprite exactly on a line, see [Lining up a sprite and a line](#lining-up-a-sprite-and-a-line).

**Each line or stamp is one coat of ink.** A translucent coat is mixed with what the pen layer has already, so two translucent lines are darker where they meet. Inks are mixed with each other before they're mixed with the backdrop, and each mixture is rounded. So a faded stamp on translucent ink can differ a little from how its sprite looked there.

**Faint coats always add up.** Where a coat has an alpha above 0, and rounding would leave the pen layer's red, green or blue as it was, that part moves by 1 toward the ink's, unless they're equal already. An alpha that would stay as it was rises by 1, unless it's 255. So 255 coats of one ink leave exactly its color, opaque.

**To fade a trail,** stamp a faint sprite over it in every frame. A black trail is white after 85 white stamps at an opacity of 10.

## What's proved
Stet's compiler proves each of these rules, so they hold for every stage that the calls can make. They share one gap: it's only tested that a sprite lands where its pose says, and a pen line where its ends say. Wherever they land, drawings, stamps and answers are proved to agree.

- **Drawings.** Each pixel of `render` is the backdrop on white, then the pen layer, and then each visible sprite from back to front, as faded as it is. `render_without` is the same, with the one sprite left out.
- **Answers.** `is_touching` is true exactly when `render_without` has the color under one of the sprite's opaque pixels, so no shortcut ever changes an answer. Holes and soft edges don't touch, and a sprite never touches itself. A color behind another opaque sprite doesn't count, unless that sprite is hidden or faded.
- **Contacts and highlights.** `contact` lists just the pixels that touch, from the top row down and from left to right, in runs that are as long as they can be. `render_contact` paints each of them once, and is otherwise the same as `render`.
- **Options.** With a `Query`, the answer, the contact and the highlight agree with `render_without` in the same way, as the table of its fields says. With no options, it has its plain color's contact. Raising either tolerance never loses a pixel of the contact, unless the query is for anything but a color. Each of the sprite's pixels that asks and is on the stage touches either a color or anything but that color, and never both.
- **Fading.** A faded sprite is drawn and stamped exactly as if its costume's picture had been faded beforehand. Fading a sprite changes none of its own answers or contacts, whatever the options, though it can change those of other sprites. Setting its opacity back to 255 leaves no trace but its stamps.
- **Costumes.** A costume has the same color at each pixel as the image that it was made from.
- **Refusals.** A call on the stage is refused just when its sprite is gone, a number is outside the limits below or a backdrop is the wrong size. Then it changes nothing.
- **Changes.** A change that isn't refused does what it says, and nothing else. The other sprites keep their costumes, poses, visibility, opacity and order. The pen and the backdrop leave each other alone.
- **Pen lines.** A coordinate that's within 0.000007 of a whole or a half number gives the same line as that number, at every width. The rest of the allowance, out to 2^-17, is only tested.
- **Mixing.** Painting one color on another gives the nearest color to their exact mixture. The pen's inks and stamps are mixed with each other first, and then with the backdrop. The one exception is on the pen layer, where a part that would stay as it was moves by 1, as "Faint coats always add up" says. Each coat is rounded, so many faint coats can be far from the exact mixture of them all.
- **Many coats.** Painting a pixel 255 times or more in a row with the same ink or stamp leaves exactly that color on the pen layer, opaque, unless its alpha is 0.
- **No crashes.** Making a costume or a stage never panics, and nor does a change, a question or a drawing, apart from the one check below. That supposes that memory doesn't run out.

Asking can't change the picture, because questions and drawings get the stage read-only, which the compiler enforces.

To read the claims, start with rules.stet, which has the main ones in the order of NOTES.md. touching.stet has each call's own, and scene.stet has the rule for a pixel's color.

## What's only tested
- **A sprite lands where its pose says.** That takes floats, a sine and a cosine. placement.tests compares it with trigonometry, at every scale.
- **A center on an edge shows the side that the fine print says,** so a sprite doesn't jump when it's mirrored or turned around. tests/ties.tests compares such sprites with ones whose pictures were flipped or turned beforehand, and with ones whose poses differ by a hair.
- **The band around an edge is within the limit that's given below.** placement.tests puts centers on edges and at that limit, at random sizes and angles, on stages from the smallest to the largest.
- **A pen line covers the pixels whose centers are within half its width.** That takes floats too, and tests/lines.tests compares it with whole numbers, at every length and width. It's proved that just the pixels that were found get the ink.
- **A refused call gives the right reason.** That's only proved for a question or a `set_opacity` whose sprite is gone.
- **A removed sprite's id is never given out again.**
- **`Image`'s calls and `Costume.image` put each pixel in its place.**
- **Every call comes to an end, and is fast.** Only the benchmarks, extent.tests and gamut.tests would notice if the shortcuts skipped too little.

The tests in tests/ also compare drawings, answers, contacts and highlights with a plain stage on random scenes, with and without options and fades. That stage has its own arithmetic for poses, lines, fading, mixing and matching. test/large_stages.stet checks the built code against its own drawings, on crowded stages and on the widest and the tallest.

## What's checked at run time
`add`, `set_pose` and `set_costume` check that a pose's angle gives a number of quarter turns, and a sine and a cosine from -1 to 1, and would panic if it didn't. The tests try angles of every size, and the floats next to each quarter turn.

## Speed
The stage is cut into tiles of 32 by 16 pixels, and it remembers which pixels each sprite covers in each tile. A question skips the tiles where no mixture of the colors could be the wanted one. In the rest, it overlaps the sprites' row spans from front to back, samples the few pixels that could still match, and stops at the first tile that has a hit. Drawing uses the same spans, so it never samples what's hidden.

**The times here are for native code,** on one core of a 3.4 GHz EPYC. bench/game.stet plays a busy game, in which 300 sprites each move and ask about four colors, and the stage is drawn, in every frame. It takes about 1 ms a frame as native code, and 99 ms as JavaScript.

This table is from bench/main.stet, for soft-edged sprites that are 40 to 96 pixels across. Each range covers an absent color, a backdrop's color and a sprite's color.

| Stage | `is_touching` | `set_pose` | `render` |
|-|-|-|-|
| 480 by 360, 20 sprites | 0.05 to 0.3 µs | 1.1 µs | 0.09 ms |
| 480 by 360, 300 sprites | 0.05 to 0.8 µs | 1.2 µs | 0.22 ms |
| 1920 by 1080, 5,000 sprites | 0.07 to 2.4 µs | 3.3 µs | 4.3 ms |

Among those 300 sprites, a question with a `Query` takes up to 2 µs, and its `contact` up to 4 µs. A question costs more for a larger sprite, so one that covers the stage can cost about as much as drawing it. `set_opacity` takes about 7 ns, but a faded sprite hides nothing, so what's behind it has to be drawn and searched too. With all 300 half faded, a question takes up to 25 µs, and `render` takes 0.9 ms. Making a costume or setting a backdrop surveys every pixel, so make costumes once, and reuse them.

**Long, slanted sprites can be slow.** A move takes time, and 144 bytes, for each tile that a visible sprite is in. A sprite whose upright box is in more than 512 tiles costs neither, but it's traced again for each of those tiles that a drawing or anyone's question looks at, even where it shows nothing. On a large stage, a beam at 45 degrees passes that limit at a length of about 700, so make a longer beam from shorter sprites. These times are for 300 such beams on a stage of 1920 by 1080.

| Beams | All ask about the backdrop's color | All ask about the beams' color | `render` | All move |
|-|-|-|-|-|
| 650 by 2 | 0.3 ms | 1.4 ms | 2.2 ms | 9 ms |
| 750 by 2 | 12 ms | 73 ms | 22 ms | 0.2 ms |

**Large piles are slow to change.** Entering or leaving a tile, or changing costume, takes time for each other sprite in the tile. Changing layer or being removed also takes time for each sprite on the stage. So giving a new costume to every sprite in one pile takes 3 ms for 300 sprites of 40 by 40. For 10,000 of them it takes 2.2 s, and for 10,000 of 96 by 96 it takes 8.2 s.

## The fine print
### Limits and refusals
The arithmetic sets some limits. An image's sides are from 1 to 16,384, a sprite's size is from 0 to 16,384, a pen's width is from 1 to a billion, and coordinates are within a billion of 0. A call fails with a `Refusal` for a NaN, an infinity, a number out of range or a sprite that has been removed. `Image.from_rgba` fails with a `BadImage`, while `filled` and `painted` panic on a side that's out of range.

A backdrop that isn't the stage's size is a `Refusal` too. A tolerance outside 0 to 255 fails with a `BadTolerance`, and such an opacity with a `BadOpacity`, unless the sprite has been removed, which is still a `Refusal`. A question about a plain color can only fail with a `Refusal`.

Use a sprite's id only with the stage that gave it out, or a later copy of that stage. On any other, including an earlier copy that's kept for undo, it may name a different sprite, and isn't refused.

### Thin sprites
A sprite shows and touches only where it covers a pixel's center, so one that's thinner than a pixel may vanish. A beam of 60 by 1 at size 0.9 shows nothing and touches nothing at (50, 50), where it lies between two rows' centers. At (50, 50.5), it covers columns 23 to 76 of row 50.

### Lining up a sprite and a line
A pen line's ends snap to the center of the pixel that they're in if its width is odd, and to the nearest corner if it's even. A coordinate that's within 2^-17 of a whole or a half number counts as exactly that number, so a turtle that walks by sines and cosines draws straight lines.

A sprite and a pen line round a position that's exactly between two pixels in opposite ways, so they can be a pixel apart at the same position. **To line them up, put both at a half position, such as (50.5, 50.5), if their width is odd, and at a whole one if it's even.** These are the rows that a level line covers, and those of a sprite that's as tall and turns about its middle. Columns go the same way.

| Width | y | The pen's rows | The sprite's rows | |
|-|-|-|-|-|
| 1 | 50 | 50 | 49 | The sprite isn't touching its own dot |
| 1 | 50.5 | 50 | 50 | They line up |
| 5 | 50 | 48 to 52 | 47 to 51 | A car has row 47 off its road |
| 5 | 50.5 | 48 to 52 | 48 to 52 | They line up |
| 4 | 50 | 48 to 51 | 48 to 51 | They line up |
| 4 | 50.5 | 49 to 52 | 48 to 51 | A car has row 48 off its road |

### Centers that are on an edge
A pixel whose center is on an edge between two of a costume's pixels shows what's to the right of that edge on the stage, or what's below it if the edge is nearer level than upright. So mirroring a sprite, or giving it quarter turns, is exactly like flipping or turning its picture and its center beforehand.

To allow for rounding, a center in a narrow band around an edge counts as on it. A center that's at least 0.00001 + size × (the stage's width + its height) / 2^33 of a pixel from every edge shows what's really under it, at any angle. So two sprites that meet exactly can only show a crack where a center is nearer to the join than that, without being on it. These are some of those limits, in pixels, rounded up.

| Stage | Size 1 or less | Size 400 | Size 16,384 |
|-|-|-|-|
| 480 by 360 | 0.000011 | 0.00005 | 0.0017 |
| 1920 by 1080 | 0.000011 | 0.00015 | 0.0058 |
| 16,384 by 16,384 | 0.000014 | 0.0016 | 0.063 |
