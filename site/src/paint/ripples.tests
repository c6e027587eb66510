import shading { black, direction, vec2 }

fn figure(attention: F32, curiosity: F32 = 0) -> Figure {
  Figure {
    at: vec2(50, 50),
    heading: direction(1),
    size: 1,
    stroke: 0,
    character: 0.3,
    curiosity,
    glow: 0,
    attention,
  }
}

fn scene_at(time: F32) -> Scene {
  Scene {
    time,
    pixel: 0.1,
    lantern: Vec2.zero(),
    lantern_reach: 0,
    is_one_memory: false,
    crystal_colors: [black; 3],
  }
}

// The wave's strength at each tenth of a cell along a ray, which is `turn` off the fish's heading.
fn strengths(fish: Figure, turn: F32, time: F32) -> List<F32> {
  List.filled_by(60, k => bow_wave(direction(1 + turn) * (F32(k) / 10), fish, scene_at(time)).a)
}

fn crests(ray: [F32]) -> List<Int> {
  List
    .filled_by(ray.size - 2, k => Int(k) + 1)
    .filter(k => ray[k] > ray[k - 1] and ray[k] >= ray[k + 1])
}

test "a bow wave shows ahead of an attentive fish, and only as far as it can sense" {
  time = F32(each(0..10)) / 16
  ahead = strengths(figure(1), 0, time)
  expect ahead.any(strength => strength > 0.15)
  expect ahead[41..].all(strength => strength == 0)
  for turn in [F32(1.6), -1.6, 3.14] {
    expect strengths(figure(1), turn, time).all(strength => strength == 0)
  }

  expect strengths(figure(0), 0, time).all(strength => strength == 0)
}

test "a bow wave's crests are two cells apart, and run outward" {
  expect crests(strengths(figure(1), 0, 0)) == [10, 30]
  expect crests(strengths(figure(1), 0, 0.125)) == [14, 34]
}

test "a bow wave is blue, or amber while its fish inspects a change" {
  calm = bow_wave(direction(1), figure(1), scene_at(0))
  curious = bow_wave(direction(1), figure(1, curiosity: 1), scene_at(0))
  expect calm.b > calm.r * 2 and curious.r > curious.b * 2
}
