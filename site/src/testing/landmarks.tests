// Spots that are alike in every cave. Positions are in cells, here and in all the tests.
import shading { Vec2, vec2 }

// This is on the large boulder in the middle of the largest chamber.
pub const hall: Vec2 = vec2(136, 102)

// A small chamber that has no boulders.
pub const alcove: Vec2 = vec2(122, 31)

// The middle of the top grotto, which is sealed.
pub const grotto: Vec2 = vec2(190, 23)

// There's rock all around each of these.
pub const bedrock: Vec2 = vec2(222, 12)
pub const far_bedrock: Vec2 = vec2(12, 100)
