// A ladybug walks until it's touching blue. It crosses the river dry, because the bridge hides the
// water, and stops where the pond shows through the notch in a lily pad. The last frame is saved,
// with the contact in yellow.

import io
import touching { Color, Point, Pose, SpriteId, Stage }
import ./art { blue }
import ./png

// Walks in a curve, leaving a trail, and returns how many steps it took.
fn walk_until_wet(edit stage: Stage, bug: SpriteId) -> Int {
  var steps = 0
  while steps < 100 and not stage.is_touching(bug, blue) {
    pose = stage.pose(bug)
    heading = pose.degrees.to_radians()
    from = Point { x: pose.x, y: pose.y }
    to = Point { x: from.x + 16.0 * heading.cos(), y: from.y + 16.0 * heading.sin() }
    stage.draw_line(from, to, 3, Color.rgb(130, 60, 160))
    stage.set_pose(bug, Pose { ..pose, x: to.x, y: to.y, degrees: pose.degrees + 2.5 })
    steps += 1
  }

  steps
}

fn main() {
  var stage = Stage(art.garden())
  _ = stage.add(art.bridge(), Pose { x: 182.0, y: 116.0, degrees: 12.0 })
  pad = art.lily_pad()
  _ = stage.add(pad, Pose { x: 364.0, y: 220.0, degrees: -35.0, size: 1.1 })
  _ = stage.add(pad, Pose { x: 440.0, y: 290.0, degrees: 200.0, size: 0.7 })
  bug = stage.add(art.ladybug(), Pose { x: 30.0, y: 112.0, degrees: -10.0, size: 0.9 })

  steps = walk_until_wet(edit stage, bug)
  wet = stage.contact(bug, blue).sum(run => run.end - run.start)
  Console.print("After {steps} steps, {wet} pixels of the ladybug are touching blue.")

  io.save("garden.png", png.encode(stage.render_contact(bug, blue, Color.rgb(255, 235, 0))))
  Console.print("The picture is in garden.png.")
}
