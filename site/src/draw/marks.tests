import shading { vec2 }
import ../plan

test "wherever the aim is, a ring is drawn around it or just beside it" (
  number: u32,
  x: u16,
  y: u16,
) {
  at = vec2(F32(Int(x) % (plan.width * 8)), F32(Int(y) % (plan.height * 8))) / 8.0
  expect marks(Game(number), at).any(mark => (mark.at - at).length() < mark.radius + 0.5)
}
