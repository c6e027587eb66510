test "zooming keeps the same point under the pointer" {
  var camera = Camera(vec2(960, 600))
  before = camera.cave_point(300, 200)
  camera.follow(Motion { x: 300, y: 200, scale: 3 })
  expect camera.zoom == 3
  expect (camera.cave_point(300, 200) - before).length() < 0.001
}

test "no gestures lose the cave" (steps: List<(i16, i16, u8)>) {
  var camera = Camera(vec2(390, 800))
  for (dx, dy, scale) in steps {
    camera.follow(Motion { x: 100, y: 100, dx: F64(dx), dy: F64(dy), scale: F64(scale) / 16 })
    expect 0 < camera.center.x < 320 and 0 < camera.center.y < 205 and 1 <= camera.zoom <= 8
  }
}
