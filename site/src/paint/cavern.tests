import ../rules/grid { Cell }
import ../rules/memory { Memory }
import ../rules/tally { Tally }

fn scene(is_one_memory: Bool) -> Scene {
  Scene {
    time: 0,
    pixel: 0.1,
    lantern: Vec2.zero(),
    lantern_reach: 0,
    is_one_memory,
    crystal_colors: [black; 3],
  }
}

test "a seam runs between two cells just when a memory keeps them in different places" {
  (dx, dy) = each((1, 0), (0, 1))
  for k in 0..40 {
    (cell, next) = (Cell { x: 97 + k, y: 61 + k }, Cell { x: 97 + k + dx, y: 61 + k + dy })
    var both = Memory(), tally = Tally()
    both.learn(cell, :water, edit tally)
    both.learn(next, :water, edit tally)
    between = vec2(F32(cell.x + next.x + 1), F32(cell.y + next.y + 1)) / 2
    light = quilting(between, scene(true))
    expect if both.place_count() == 2 { light < 0.45 } else { light >= 0.9 }
    expect quilting(between, scene(false)) == 1
  }
}
