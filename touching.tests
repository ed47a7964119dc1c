import ./sketches { drawn, pictured }

fn at(x: F64, y: F64) -> Pose { Pose { x, y } }

test "sprites are drawn over the backdrop, with the latest in front" {
  var stage = Stage(pictured("bbbb .... wwww"))
  _ = stage.add(Costume(pictured("rr r.")), at(1.0, 1.0))
  _ = stage.add(Costume(pictured(".g gg")), at(1.0, 2.0))
  expect drawn(stage.render()) == "rrbb rgww ggww"
}

test "a sprite is turned and scaled about its center, and cut off at the stage's edge" {
  var stage = Stage(pictured("wwww wwww wwww"))
  arm = Costume.with_center(pictured("rg"), Point { x: 0.0, y: 0.5 })
  _ = stage.add(arm, Pose { x: 2.0, y: 0.0, degrees: 90.0, size: 2.0 })
  expect drawn(stage.render()) == "wrrw wrrw wggw"
}

test "a translucent sprite is mixed with what's behind it" {
  var stage = Stage(pictured("b"))
  _ = stage.add(Costume(pictured("R")), at(0.5, 0.5))
  expect drawn(stage.render()) == "p"
}

test "a center that can't be placed is refused" {
  center = Point { x: 0.0, y: each(F64.nan(), F64.infinity(), -2e9) }
  expect Costume.with_center(pictured("r"), center) fails :bad_center
}

test "a sprite can move, change its costume and hide" {
  var stage = Stage(pictured("www"))
  dot = stage.add(Costume(pictured("r")), at(0.5, 0.5))
  stage.set_pose(dot, at(2.5, 0.5))
  expect drawn(stage.render()) == "wwr" and stage.pose(dot) == at(2.5, 0.5)
  stage.set_costume(dot, Costume(pictured("gby")))
  expect drawn(stage.render()) == "wgb" and drawn(stage.costume(dot).image()) == "gby"
  stage.set_visible(dot, false)
  expect drawn(stage.render()) == "www" and not stage.is_visible(dot)
}

test "sprites can change layers" {
  var stage = Stage(pictured("www"))
  long = stage.add(Costume(pictured("rrr")), at(1.5, 0.5))
  middle = stage.add(Costume(pictured("gg")), at(1.0, 0.5))
  short = stage.add(Costume(pictured("b")), at(0.5, 0.5))
  expect drawn(stage.render()) == "bgr"
  stage.send_to_back(short)
  expect drawn(stage.render()) == "ggr"
  stage.bring_to_front(long)
  expect drawn(stage.render()) == "rrr"
  stage.set_layer(long, -7)
  expect [long, short, middle].map(id => stage.layer(id)) == [0, 1, 2]
}

test "a removed sprite's id never names another" {
  var stage = Stage(pictured("ww"))
  gone = stage.add(Costume(pictured("r")), at(0.5, 0.5))
  stage.remove(gone)
  _ = stage.add(Costume(pictured("g")), at(1.5, 0.5))
  expect stage.set_pose(gone, at(0.5, 0.5)) fails :no_such_sprite
  expect stage.remove(gone) fails :no_such_sprite
  expect drawn(stage.render()) == "wg" and stage.sprite_count() == 1
}

test "a pose that can't be placed is refused" {
  var stage = Stage(pictured("w"))
  dot = stage.add(Costume(pictured("r")), at(0.5, 0.5))
  pose = each(
    at(F64.nan(), 0.0),
    at(0.0, -2e9),
    Pose { x: 0.0, y: 0.0, degrees: F64.infinity() },
    Pose { x: 0.0, y: 0.0, size: -1.0 },
    Pose { x: 0.0, y: 0.0, size: 16_385.0 },
    Pose { x: 0.0, y: 0.0, size: F64.nan() },
  )

  expect stage.set_pose(dot, pose) fails :bad_pose
  expect stage.add(Costume(pictured("g")), pose) fails :bad_pose
  expect drawn(stage.render()) == "r"
}
