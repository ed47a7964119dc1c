import ./color { Color }
import ./geometry { Point }
import ./placement { Placement, Pose }

// The claims say that an area is large enough. These check that it isn't much larger.

const stage = Rect { left: 0, top: 0, right: 100, bottom: 100 }

fn area_when_turned(image: Image, degrees: F64) -> Rect {
  middle = Point { x: F64(image.width) / 2.0, y: F64(image.height) / 2.0 }
  pose = Pose { x: 50.0, y: 50.0, degrees }
  Placement(pose, image.width, image.height, middle, Extent(image), stage).area
}

test "an area leaves out a costume's clear margin" {
  bar = Image.painted(30, 30, (x, y) => if 5 <= x < 25 and 10 <= y < 20 {
    color.white
  } else {
    color.clear
  })

  expect area_when_turned(bar, 0.0) == Rect { left: 40, top: 45, right: 60, bottom: 55 }
  expect area_when_turned(bar, 90.0) == Rect { left: 45, top: 40, right: 55, bottom: 60 }
}

test "a disc's area hardly grows as it turns" {
  disc = Image.painted(40, 40, (x, y) => {
    if (F64(x) - 19.5).hypot(F64(y) - 19.5) < 20.0 { color.white } else { color.clear }
  })

  expect area_when_turned(disc, 45.0) == Rect { left: 29, top: 29, right: 71, bottom: 71 }
}

test "an area is tight far across the largest stage, however large or small the sprite" {
  (side, size) = each((1, 4096.0), (8, 8.0), (64, 1.0), (1024, 0.0625), (16_384, 1.0 / 4096.0))
  largest = Rect { left: 0, top: 0, right: max_side, bottom: max_side }
  whole = Extent { box: Rect { left: 0, top: 0, right: side, bottom: side } }
  pose = Pose { x: 12_000.0, y: 9000.0, size }
  placement = Placement(pose, side, side, Point { x: 0.0, y: 0.0 }, whole, largest)
  length = (F64(side) * size).to_int() else panic("it's whole")
  expect placement.area
    == Rect { left: 12_000, top: 9000, right: 12_000 + length, bottom: 9000 + length }
}
