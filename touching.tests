import ./sketches { black, blue, drawn, green, half_red, pictured, point, purple, red, yellow }

fn at(x: F64, y: F64) -> Pose { Pose { x, y } }

// Makes a stage on which a sprite is a giant if it's in more than `max_tiles`.
pub fn stage_with_giants(backdrop: Image, max_tiles: Size) -> Stage {
  Stage { ground: Ground(backdrop), layers: Layers(Rect.of_image(backdrop), max_tiles) }
}

test "sprites are drawn over the backdrop, with the latest in front" {
  var stage = Stage(pictured("bbbb .... wwww"))
  _ = stage.add(Costume(pictured("rr r.")), at(1.0, 1.0))
  _ = stage.add(Costume(pictured(".g gg")), at(1.0, 2.0))
  expect drawn(stage.render()) == "rrbb rgww ggww"
}

test "a sprite is turned and scaled about its center, and cut off at the stage's edge" {
  var stage = Stage(pictured("wwww wwww wwww"))
  arm = Costume.with_center(pictured("rg"), Point { x: 0.0, y: 0.5 })
  _ = stage.add(arm, Pose { x: 2.0, y: 0.0, degrees: 90.0, size: 2.0 })
  expect drawn(stage.render()) == "wrrw wrrw wggw"
}

test "a translucent sprite is mixed with what's behind it" {
  var stage = Stage(pictured("b"))
  _ = stage.add(Costume(pictured("R")), at(0.5, 0.5))
  expect drawn(stage.render()) == "p"
}

test "a sprite turns about its center, however far away that is" {
  far = each(20_000.0, 999_999_990.0, -999_999_990.0)
  var stage = Stage(pictured("www www"))
  moon = stage.add(Costume.with_center(pictured("rg by"), point(far, far)), at(far + 1.0, far))
  expect drawn(stage.render()) == "wrg wby"
  stage.set_pose(moon, Pose { x: 2.0 - far, y: far, degrees: 90.0 })
  expect drawn(stage.render()) == "brw ygw"
}

test "a costume gives back its image, whether or not it's large enough to be packed" {
  (width, height) = each((3, 2), (320, 240))
  picture = Image.painted(width, height, (x, y) => Color.rgba(u8(x % 7), 0, 0, u8(y % 11)))
  copied = Costume(picture).image()
  expect copied.width == width and copied.pixels == picture.pixels
}

test "a center that can't be placed is refused" {
  center = Point { x: 0.0, y: each(F64.nan(), F64.infinity(), -2e9) }
  expect Costume.with_center(pictured("r"), center) fails :bad_center
}

test "a sprite can move, change its costume and hide" {
  var stage = Stage(pictured("www"))
  dot = stage.add(Costume(pictured("r")), at(0.5, 0.5))
  stage.set_pose(dot, at(2.5, 0.5))
  expect drawn(stage.render()) == "wwr" and stage.pose(dot) == at(2.5, 0.5)
  stage.set_costume(dot, Costume(pictured("gby")))
  expect drawn(stage.render()) == "wgb" and drawn(stage.costume(dot).image()) == "gby"
  stage.set_visible(dot, false)
  expect drawn(stage.render()) == "www" and not stage.is_visible(dot)
}

test "sprites can change layers" {
  var stage = Stage(pictured("www"))
  long = stage.add(Costume(pictured("rrr")), at(1.5, 0.5))
  middle = stage.add(Costume(pictured("gg")), at(1.0, 0.5))
  short = stage.add(Costume(pictured("b")), at(0.5, 0.5))
  expect drawn(stage.render()) == "bgr"
  stage.send_to_back(short)
  expect drawn(stage.render()) == "ggr"
  stage.bring_to_front(long)
  expect drawn(stage.render()) == "rrr"
  stage.set_layer(long, -7)
  expect [long, short, middle].map(id => stage.layer(id)) == [0, 1, 2]
}

test "a removed sprite's id never names another" {
  var stage = Stage(pictured("ww"))
  gone = stage.add(Costume(pictured("r")), at(0.5, 0.5))
  stage.remove(gone)
  _ = stage.add(Costume(pictured("g")), at(1.5, 0.5))
  expect stage.set_pose(gone, at(0.5, 0.5)) fails :no_such_sprite
  expect stage.remove(gone) fails :no_such_sprite
  expect drawn(stage.render()) == "wg" and stage.sprite_count() == 1
}

test "a pose that can't be placed is refused" {
  var stage = Stage(pictured("w"))
  dot = stage.add(Costume(pictured("r")), at(0.5, 0.5))
  pose = each(
    at(F64.nan(), 0.0),
    at(0.0, -2e9),
    Pose { x: 0.0, y: 0.0, degrees: F64.infinity() },
    Pose { x: 0.0, y: 0.0, size: -1.0 },
    Pose { x: 0.0, y: 0.0, size: 16_385.0 },
    Pose { x: 0.0, y: 0.0, size: F64.nan() },
  )

  expect stage.set_pose(dot, pose) fails :bad_pose
  expect stage.add(Costume(pictured("g")), pose) fails :bad_pose
  expect drawn(stage.render()) == "r"
}

fn line_drawn(from: Point, to: Point, width: Int) -> Text {
  var stage = Stage(pictured("wwwww wwwww wwwww wwwww"))
  stage.draw_line(from, to, width, blue)
  drawn(stage.render())
}

test line_drawn {
  point(1.0, 1.0), point(1.0, 1.0), 1               => "wwwww wbwww wwwww wwwww"
  point(1.0, 2.0), point(3.0, 2.0), 1               => "wwwww wwwww wbbbw wwwww"
  point(2.0, 2.0), point(3.0, 2.0), 2               => "wwwww wbbbw wbbbw wwwww"
  point(2.0, 2.0), point(2.0, 2.0), 4               => "wbbww bbbbw bbbbw wbbww"
  point(-1e9, -1e9), point(1e9, 1e9), 1             => "bwwww wbwww wwbww wwwbw"
  point(-9.0, 0.0), point(-9.0, 9.0), 3             => "wwwww wwwww wwwww wwwww"
  point(-9.0, 0.0), point(-9.0, 9.0), 1_000_000_000 => "bbbbb bbbbb bbbbb bbbbb"
}

test "a line that can't be placed is refused" {
  var stage = Stage(pictured("w"))
  origin = point(0.0, 0.0)
  expect stage.draw_line(origin, point(each(F64.nan(), 2e9), 0.0), 1, blue) fails :bad_line
  expect stage.draw_line(origin, origin, each(0, -1, Int.max_value()), blue) fails :bad_line
}

test "the pen layer is behind the sprites, and outlasts the backdrop" {
  var stage = Stage(pictured("yyyy"))
  dot = stage.add(Costume(pictured("g")), at(0.5, 0.5))
  stage.stamp(dot)
  stage.set_pose(dot, at(1.5, 0.5))
  stage.draw_line(point(1.0, 0.0), point(2.0, 0.0), 1, half_red)
  stage.set_backdrop(pictured("bbbb"))
  expect drawn(stage.render()) == "ggpb"
  stage.clear_pen()
  expect drawn(stage.render()) == "bgbb"
  expect stage.set_backdrop(pictured("bb bb")) fails :wrong_backdrop_size
}

// The asker and the other sprite are each as large as the stage, and the answer has to be the same
// whichever is in front.
fn touches(backdrop: Str, other: Str, asker: Str, wanted: Color) -> Bool {
  var stage = Stage(pictured(backdrop))
  middle = at(F64(backdrop.size) / 2.0, 0.5)
  _ = stage.add(Costume(pictured(other)), middle)
  id = stage.add(Costume(pictured(asker)), middle)
  answer = stage.is_touching(id, wanted)
  stage.send_to_back(id)
  expect stage.is_touching(id, wanted) == answer
  answer
}

test "a sprite touches a color of the backdrop or of another sprite" {
  expect touches("wwb", "...", "..g", blue) and touches("www", ".b.", ".g.", blue)
  expect not touches("wwb", "b..", ".g.", blue)
}

test "a sprite's holes and translucent pixels don't touch" {
  expect not touches("wbw", "...", "g.g", blue) and not touches("wbw", "...", "gRg", blue)
}

test "a sprite doesn't touch its own color" { expect not touches("www", "...", "bbb", blue) }

test "a color behind an opaque sprite doesn't count, but one seen through its hole does" {
  expect not touches("wbw", "rrr", "ggg", blue) and touches("wbw", "r.r", "ggg", blue)
}

test "a color behind a translucent sprite counts as the mixture" {
  expect touches("b", "R", "g", purple)
  expect not touches("b", "R", "g", each(blue, red, half_red))
}

test "nothing touches a color that's clear" { expect not touches("...", "...", "ggg", color.clear) }

test "a hidden sprite hides nothing and can't be touched, but it can ask" {
  var stage = Stage(pictured("b"))
  lid = stage.add(Costume(pictured("r")), at(0.5, 0.5))
  asker = stage.add(Costume(pictured("g")), at(0.5, 0.5))
  stage.set_visible(lid, false)
  expect stage.is_touching(asker, blue) and not stage.is_touching(asker, red)
  expect stage.is_touching(lid, green)
}

test "a beam that's thinner than a pixel shows and touches only where it covers their centers" {
  water = Image.filled(100, 100, blue)
  var stage = Stage(water)
  beam = stage.add(Costume(Image.filled(60, 1, red)), Pose { x: 50.0, y: 50.0, size: 0.9 })
  expect stage.render().pixels == water.pixels and not stage.is_touching(beam, blue)
  stage.set_pose(beam, Pose { x: 50.0, y: 50.5, size: 0.9 })
  expect stage.contact(beam, blue) == [Run { y: 50, start: 23, end: 77 }]
}

test "only an alpha of 255 touches, and only exactly the color that's asked about" {
  var stage = Stage(pictured("b"))
  asker = stage.add(Costume(pictured("r")), at(0.5, 0.5))
  expect stage.is_touching(asker, blue) and not stage.is_touching(asker, Color.rgb(0, 0, 254))
  stage.set_costume(asker, Costume(Image.filled(1, 1, Color.rgba(255, 0, 0, 254))))
  expect not stage.is_touching(asker, blue)
}

test "nothing touches beyond the edge of the stage" {
  var stage = Stage(pictured("w"))
  _ = stage.add(Costume(pictured("wb")), at(1.0, 0.5))
  asker = stage.add(Costume(pictured("gg")), at(1.0, 0.5))
  expect not stage.is_touching(asker, blue)
}

test "the highlight covers the contact, and isn't left on the stage" {
  var stage = Stage(pictured("bbbbb bbbww"))
  _ = stage.add(Costume(pictured("r")), at(1.5, 1.5))
  asker = stage.add(Costume(pictured("gg.g gggg")), at(2.0, 1.0))
  expect drawn(stage.render_contact(asker, blue, yellow)) == "yybyb ygygw"
  expect drawn(stage.render()) == "ggbgb ggggw"
}

test "a long contact is one run for each row" {
  var stage = Stage(Image.filled(200, 2, blue))
  asker = stage.add(Costume(Image.filled(190, 2, red)), at(100.0, 1.0))
  expect stage.contact(asker, blue)
    == [Run { y: 0, start: 5, end: 195 }, Run { y: 1, start: 5, end: 195 }]
  expect stage.contact(asker, red) == []
}

test "one pixel of a color is found wherever it is, on the backdrop, the pen layer or a sprite" {
  (x, y) = (each(0, 15, 16, 63, 64, 69), each(0, 15, 16, 19))
  speck = Image.painted(70, 20, (column, row) => if (column, row) == (x, y) { blue } else { red })
  var stage = Stage(Image.filled(70, 20, red))
  middle = at(35.0, 10.0)
  asker = stage.add(Costume(Image.filled(70, 20, green)), middle)
  expect not stage.is_touching(asker, blue)
  match each(0..4) {
    0 => stage.set_backdrop(speck)
    1 => stage.draw_line(point(F64(x), F64(y)), point(F64(x), F64(y)), 1, blue)
    2 => _ = stage.add(Costume(speck), middle)
    else => {
      stage.set_backdrop(speck)
      stage.stamp(asker)
      expect not stage.is_touching(asker, blue)
      stage.clear_pen()
    }
  }

  expect stage.contact(asker, blue) == [Run { y, start: x, end: x + 1 }]
}

test "a color that only the pen's own mixing makes is touched" {
  dark = Image.filled(1, 1, Color.rgb(3, 1, 0))
  var stage = Stage(dark)
  asker = stage.add(Costume(pictured("g")), at(0.5, 0.5))

  // The pen layer rounds its two halves up, and so gives more red and green together than either
  // ink or the backdrop.
  for ink in [Color.rgba(4, 0, 0, 170), Color.rgba(1, 3, 0, 102)] {
    stage.draw_line(point(0.0, 0.0), point(0.0, 0.0), 1, ink)
  }

  expect stage.is_touching(asker, Color.rgb(3, 2, 0))
  stage.set_backdrop(dark)
  expect stage.is_touching(asker, Color.rgb(3, 2, 0))
}

test "a speck of another color is found in a costume that's too large to survey whole" {
  shades = Image.painted(70, 70, (x, y) => {
    if (x, y) == (37, 41) { blue } else { Color.rgb(u8(3 * x), u8(3 * y), 0) }
  })

  var stage = Stage(Image.filled(70, 70, red))
  _ = stage.add(Costume(shades), at(35.0, 35.0))
  asker = stage.add(Costume(Image.filled(70, 70, green)), at(35.0, 35.0))
  expect stage.contact(asker, blue) == [Run { y: 41, start: 37, end: 38 }]
}

// Tries everything that uses a pose, a center or a line. Each may be refused, but mustn't panic.
fn exercise(pose: Pose, center: Point, width: Int) {
  var stage = Stage(pictured("bwb wbw"))
  _ = stage.draw_line(point(pose.x, pose.y), center, width, red) catch :bad_line {}
  outfit = Costume.with_center(pictured("gR .g"), center) catch :bad_center { return }
  id = stage.add(outfit, pose) catch :bad_pose { return }
  twin = stage.add(outfit, pose)
  stage.stamp(id)
  expect stage.is_touching(twin, green) == stage.render().pixels.has(green)
  expect stage.contact(twin, blue) == []
}

test "no numbers crash the stage" (pose: Pose, center: Point, width: Int) {
  exercise(pose, center, width)
}

test "nor do the most extreme that it accepts" {
  for size in [0.0, 1e-300, 1.0 / 16_384.0, 0.001, 1.0, 16_384.0] {
    for degrees in [0.0, -1e-300, 45.0, 90.0, F64.max_value()] {
      for far in [0.0, 1.5, -1e9, 1e9] {
        exercise(Pose { x: far, y: 0.5, degrees, size }, point(0.5, -far), 1_000_000_000)

        // Here a distant center brings the sprite back onto the stage.
        exercise(Pose { x: far * size, y: far * size, degrees, size }, point(far, far), 1)
      }
    }
  }
}

test "a refusal says what's allowed" {
  expect "{Refusal.bad_pose}"
    == "a pose needs an x and a y within 1000000000 of 0, a finite angle, and a size from 0 to 16384"
}

// Fades a sprite, draws a line and removes the sprite. Returns the stage, a copy from before all
// that, and the sprite's id.
fn changed_after_copying() -> (Stage, Stage, SpriteId) {
  var stage = Stage(pictured("bb"))
  id = stage.add(Costume(pictured("r")), at(0.5, 0.5))
  kept = copy stage
  stage.set_opacity(id, 0)
  stage.draw_line(point(0.0, 0.0), point(1.0, 0.0), 1, black)
  stage.remove(id)
  (stage, kept, id)
}

test "a copy of the stage keeps none of the original's later changes" {
  (stage, kept, id) = changed_after_copying()
  expect drawn(stage.render()) == "kk" and drawn(kept.render()) == "rb"
  expect kept.opacity(id) == 255 and kept.is_touching(id, blue)
}

test "a refusal gives its reason in words, and a removed sprite is the first reason" {
  var (stage, _, id) = changed_after_copying()
  expect stage.set_pose(id, Pose { x: 0.5, y: 0.5, size: -1.0 }) fails :no_such_sprite
  expect "{Refusal.no_such_sprite}" == "that sprite isn't on the stage"
  expect stage.set_backdrop(pictured("b b")) fails :wrong_backdrop_size
  expect "{Refusal.wrong_backdrop_size}" == "a backdrop has to be the size of the stage"
  expect stage.draw_line(point(0.0, 0.0), point(1.0, 0.0), 0, black) fails :bad_line
  expect "{Refusal.bad_line}"
    == "a line needs ends within 1000000000 of 0, and a width from 1 to that"
}
