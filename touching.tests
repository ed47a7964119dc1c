import ./sketches { drawn, pictured }

fn at(x: F64, y: F64) -> Pose { Pose { x, y } }

test "sprites are drawn over the backdrop, with the latest in front" {
  var stage = Stage(pictured("bbbb .... wwww"))
  _ = stage.add(Costume(pictured("rr r.")), at(1.0, 1.0))
  _ = stage.add(Costume(pictured(".g gg")), at(1.0, 2.0))
  expect drawn(stage.render()) == "rrbb rgww ggww"
}

test "a sprite is turned and scaled about its center, and cut off at the stage's edge" {
  var stage = Stage(pictured("wwww wwww wwww"))
  arm = Costume.with_center(pictured("rg"), Point { x: 0.0, y: 0.5 })
  _ = stage.add(arm, Pose { x: 2.0, y: 0.0, degrees: 90.0, size: 2.0 })
  expect drawn(stage.render()) == "wrrw wrrw wggw"
}

test "a translucent sprite is mixed with what's behind it" {
  var stage = Stage(pictured("b"))
  _ = stage.add(Costume(pictured("R")), at(0.5, 0.5))
  expect drawn(stage.render()) == "p"
}

test "a center that can't be placed is refused" {
  center = Point { x: 0.0, y: each(F64.nan(), F64.infinity(), -2e9) }
  expect Costume.with_center(pictured("r"), center) fails :bad_center
}
