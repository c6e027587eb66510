// Tells what a pixel of the picture shows.

pub data Color { r: Int, g: Int, b: Int }

pub fn is_dark(color: Color) -> Bool { color.r < 12 and color.g < 12 and color.b < 22 }

pub fn is_water(color: Color) -> Bool {
  color.g > 20 and color.g > color.r + 8 and color.b > color.r + 15
}

pub fn is_wall(color: Color) -> Bool {
  color.r > 50 and color.r > color.g and color.r * 2 > color.b * 3
}

pub fn is_pale(color: Color) -> Bool { color.r > 120 and color.g > 120 and color.b > 120 }

pub fn is_ghost(color: Color) -> Bool {
  color.b > 110 and color.b > color.r + 20 and color.r > color.g
}

pub fn is_gold(color: Color) -> Bool { color.r > 170 and color.g > 130 and color.r > color.b + 70 }

pub fn is_green(color: Color) -> Bool {
  color.g > 130 and color.g > color.r + 20 and color.g > color.b + 30
}

pub fn is_ripple(color: Color) -> Bool { color.b > 90 and color.b > color.r + 20 }

// The top grotto's crystals are bluer than the brightest water.
pub fn is_crystal(color: Color) -> Bool {
  color.g > 130 and color.g > color.r + 10 and color.b > color.g + 25
}

// Plain rock is never this red, and never green or blue, however dimly it's lit.
pub fn is_tinted(color: Color) -> Bool {
  (color.r > 25 and color.r > color.g * 2 and color.b > color.g) or color.g > color.r + 10
}

// The line that the hand draws. Fish are pinker, and rock is redder.
pub fn is_chalk(color: Color) -> Bool {
  color.g > 150 and 0 <= color.r - color.g < 16 and 12 < color.g - color.b < 50
}

// The lines of a new stone are yellower than any rock, and the water shows between them.
pub fn is_tracing(color: Color) -> Bool {
  color.r > 100 and color.g * 4 > color.r * 3 and color.r > color.b + 30
}
