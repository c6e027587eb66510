// The page's camera. The one that's `shown` glides toward the one that's `wanted`.
import shading { Vec2 }
import extra/gestures { Motion }
import ./camera { Camera }

pub var wanted = Camera {}
pub var shown = Camera {}

pub fn start_afresh(window: Vec2) { (@wanted, @shown) = (Camera(window), Camera(window)) }

pub fn advance(window: Vec2, followed: Vec2?, seconds: F32) {
  @wanted.window = window
  match followed {
    // The camera lags behind a fish, so that the cave doesn't lurch at each of its turns.
    some(fish) => @shown.glide_toward(@wanted.close_on(fish), seconds * 0.15)
    none => @shown.glide_toward(@wanted, seconds)
  }
}

pub fn follow(motion: Motion) { @wanted.follow(motion) }

pub fn zoom_by(scale: F64) {
  follow(Motion { x: @wanted.window.x / 2, y: @wanted.window.y / 2, scale })
}
