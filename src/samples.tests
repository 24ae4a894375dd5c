// Designs that the tests of several modules share.

pub const triangle: Str = embed "../examples/triangle.txt"
pub const window: Str = embed "../examples/window.txt"
pub const star: Str = embed "../examples/star.txt"
