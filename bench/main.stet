// Times questions, moves, fades and drawing, on stages from a child's first game to a very crowded
// one.

import random { Rng }
import touching { Color, Costume, Image, Point, Pose, Query, SpriteId, Stage }
import extra/timing

const water = Color.rgb(40, 110, 230)
const eye = Color.rgb(10, 10, 10)
const absent = Color.rgb(255, 0, 255)

// A round creature with one eye. Most drawing programs would give it a soft edge.
fn creature(fur: Color, has_soft_edge: Bool) -> Costume {
  Costume(Image.painted(96, 96, (x, y) => {
    depth = 47.0 - F64(x - 48).hypot(F64(y - 48))
    cover = if has_soft_edge { depth } else { depth.round() }
    alpha = u8((255.0 * cover).to_int_clamped(0, 255))
    is_eye = F64(x - 70).hypot(F64(y - 36)) < 6.0
    if is_eye { eye } else { Color.rgba(fur.red(), fur.green(), fur.blue(), alpha) }
  }))
}

// Shaded grass, with a pond in one corner.
fn meadow(width: Int, height: Int) -> Image {
  Image.painted(width, height, (x, y) => {
    is_pond = F64(x - width / 5).hypot(F64(y - height / 4)) < F64(height) / 6.0
    if is_pond { water } else { Color.rgb(60, u8(140 + 80 * y / height), 70) }
  })
}

fn any_pose(edit rng: Rng, width: Int, height: Int) -> Pose {
  (x, y) = (rng.float() * F64(width), rng.float() * F64(height))
  Pose { x, y, degrees: 360.0 * rng.float(), size: 0.4 + 0.6 * rng.float() }
}

fn crowd(width: Int, height: Int, count: Int, has_soft_edge: Bool) -> (Stage, List<SpriteId>) {
  var rng = random.new(1), stage = Stage(meadow(width, height)), ids = List<SpriteId>()
  outfits = List.filled_by(8, n => creature(Color.rgb(230, u8(30 * n), 40), has_soft_edge))
  for n in 0..count {
    ids.push(stage.add(outfits[n % 8], any_pose(edit rng, width, height)))
  }

  (stage, ids)
}

fn measure(width: Int, height: Int, count: Int, has_soft_edge: Bool) {
  var (stage, ids) = crowd(width, height, count, has_soft_edge)

  // A sprite that covers the stage, such as a maze, is the worst case.
  veil = Costume(Image.filled(width, height, eye))
  giant = stage.add(veil, Pose { x: F64(width) / 2.0, y: F64(height) / 2.0 })
  stage.set_visible(giant, false)

  askers = timing.inputs(ids)
  once = timing.inputs([0])
  report = timing.run(timing.Options { time_per_case: 300ms, rounds: 20 }, (edit bench) => {
    bench.time("render", once, _ => stage.render().width)
    bench.time("touching the pond", askers, id => stage.is_touching(id, water))
    bench.time("touching an eye", askers, id => stage.is_touching(id, eye))
    bench.time("touching an absent color", askers, id => stage.is_touching(id, absent))
    bench.time("the same, for a giant", once, _ => stage.is_touching(giant, absent))
    bench.time("whole contact with the pond", askers, id => stage.contact(id, water).size)
    bench.time("set_pose", askers, id => stage.set_pose(id, stage.pose(id)))
    bench.time("draw_line, 100 by 3", once, _ => {
      stage.draw_line(Point { x: 20.0, y: 300.0 }, Point { x: 100.0, y: 240.0 }, 3, water)
    })
  })

  edges = if has_soft_edge { "soft" } else { "hard" }
  Console.print("{width} by {height}, with {count} sprites that have {edges} edges")
  Console.print(report.comparison_text("render"))
}

// At this tolerance, it's any of the furs.
const ginger = Color.rgb(230, 105, 40)
const fur_tolerance = 105

// This is all that's on the stage, apart from the pond and the eyes.
const land = Query { color: Color.rgb(145, 110, 55), tolerance: 110 }

// The eyes and the furs are on every sprite, so the bounds on colors can seldom rule them out.
const queries: List<(Text, Query)> = [
  ("near the grass", Query { color: Color.rgb(60, 180, 70), tolerance: 20 }),
  ("near an eye", Query { color: Color.rgb(0, 0, 0), tolerance: 16 }),
  ("my eye on an eye", Query { color: eye, own: eye }),
  ("my fur on an eye", Query { color: eye, own: ginger, own_tolerance: fur_tolerance }),
  ("anything but land", Query { ..land, is_anything_but: true }),
  ("anything but fur", Query { color: ginger, tolerance: fur_tolerance, is_anything_but: true }),
  ("my eye off land", Query { ..land, is_anything_but: true, own: eye }),
  (
    "my fur off land",
    Query { ..land, is_anything_but: true, own: ginger, own_tolerance: fur_tolerance },
  ),
]

// Times each query apart for the sprites that get a yes and those that get a no.
fn measure_queries() {
  (stage, ids) = crowd(480, 360, 300, true)
  var cases = List<(Text, Query, timing.Inputs<SpriteId>)>()
  for (name, wanted) in queries {
    for (answer, word) in [(true, "yes"), (false, "no")] {
      askers = ids.filter(id => stage.is_touching(id, wanted) == answer)
      cases.push(("{name}: {word} for {askers.size}", wanted, timing.inputs(askers)))
    }
  }

  once = timing.inputs([0])
  report = timing.run(timing.Options { time_per_case: 200ms, rounds: 20 }, (edit bench) => {
    bench.time("render", once, _ => stage.render().width)
    for (name, wanted, askers) in cases {
      bench.time(name, askers, id => stage.is_touching(id, wanted))
      bench.time("{name}, contact", askers, id => stage.contact(id, wanted).size)
    }
  })

  Console.print("480 by 360, with 300 sprites that ask with options")
  Console.print(report.comparison_text("render"))
}

// Times a fade beside a move, and what it costs to have every sprite faded.
fn measure_fades(width: Int, height: Int, count: Int) {
  var (stage, ids) = crowd(width, height, count, true)
  var misty = copy stage
  for id in ids { misty.set_opacity(id, 128) }

  askers = timing.inputs(ids)
  once = timing.inputs([0])
  report = timing.run(timing.Options { time_per_case: 300ms, rounds: 20 }, (edit bench) => {
    bench.time("set_pose", askers, id => stage.set_pose(id, stage.pose(id)))
    bench.time("set_opacity, a step", askers, id => misty.set_opacity(id, 255 - misty.opacity(id)))
    bench.time("set_opacity, from 255 and back", askers, id => {
      stage.set_opacity(id, 128)
      stage.set_opacity(id, 255)
    })

    bench.time("render", once, _ => stage.render().width)
    bench.time("render, all faded", once, _ => misty.render().width)
    for (name, wanted) in [("the pond", water), ("an eye", eye), ("an absent color", absent)] {
      bench.time("touching {name}, all faded", askers, id => misty.is_touching(id, wanted))
    }
  })

  Console.print("{width} by {height}, with {count} sprites that fade")
  Console.print(report.comparison_text("set_pose"))
}

// Times 300 slanted beams. Above a length of about 700, most are in too many tiles to be stacked.
fn measure_beams(length: Int) {
  var rng = random.new(1), stage = Stage(Image.filled(1920, 1080, water))
  beam = Costume(Image.filled(length, 2, eye))
  ids = List.filled_by(300, _ => {
    (x, y) = (300.0 + 1320.0 * rng.float(), 300.0 + 480.0 * rng.float())
    stage.add(beam, Pose { x, y, degrees: 45.0 })
  })

  once = timing.inputs([0])
  report = timing.run(timing.Options { time_per_case: 1s, rounds: 10 }, (edit bench) => {
    bench.time("render", once, _ => stage.render().width)
    for (name, wanted) in [("the backdrop", water), ("a beam", eye), ("an absent color", absent)] {
      bench.time("all touching {name}", once, _ => ids.count(id => stage.is_touching(id, wanted)))
    }

    bench.time("set_pose for all", once, _ => {
      for id in ids { stage.set_pose(id, stage.pose(id)) }
    })
  })

  Console.print("1920 by 1080, with 300 beams of {length} by 2")
  Console.print(report.comparison_text("render"))
}

fn main() {
  for has_soft_edge in [false, true] {
    measure(480, 360, 20, has_soft_edge)
    measure(480, 360, 300, has_soft_edge)
  }

  measure(1920, 1080, 5000, true)
  measure_queries()
  measure_fades(480, 360, 20)
  measure_fades(480, 360, 300)
  measure_fades(1920, 1080, 5000)
  measure_beams(650)
  measure_beams(750)
}
