test "the front never retreats, and nothing else moves" (style: Style, a: Fraction, b: Fraction) {
  early = style.edge_at(min(a, b))
  late = style.edge_at(max(a, b))
  expect early.front <= late.front
  expect Edge { ..early, front: late.front } == late
}

expect Style { softness: 0.0 }.edge_at(0.5).width == 1
expect Style { softness: 1.0 }.edge_at(1.0).front == 131_070
expect Fraction.of(0.0 / 0.0) is none
