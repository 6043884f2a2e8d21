import ./bay { Island }

const one_island = Bay {
  length: 100.0,
  ticks_per_eight: 240,
  islands: [Island { center: vec2(0.0, 20.0), radius: 5.0, scenery: :palms }],
}

test "the tub is towed toward the kite, and hardest downwind" {
  ahead = Tub {}.towed_by(Kite { bearing: 0, lift: 0.0 }).velocity * 60.0
  expect ahead.x == 0.0 and ahead.y.is_near(13.0, 0.001)

  // At 30 degrees the kite has 91% of its strength, and half of that is sideways.
  left = Tub {}.towed_by(Kite { bearing: -300, lift: 0.0 }).velocity * 60.0
  expect left.x.is_near(-5.915, 0.001) and left.y.is_near(10.245, 0.001)
}

test "at every bearing, a tub gains the same whether it's moving or not" {
  velocity = each(vec2(0.0, 0.0), vec2(-4.0, 7.0))
  for bearing in -700..=700 {
    degrees = F64(bearing) / 10.0
    speed = 13.0 / 60.0 * (1.0 - degrees * degrees / 10_000.0)
    expected = vec2(degrees.to_radians().sin(), degrees.to_radians().cos()) * speed
    towed = Tub { velocity }.towed_by(Kite { bearing, lift: 0.5 })
    expect (towed.velocity - velocity - expected).length() < 1e-12
  }
}

test "a gliding tub slows down, and keeps its direction" {
  glide = Tub { velocity: vec2(3.0, 6.0) }.glide(one_island)
  expect glide.impact == 0.0
  expect glide.tub.velocity.x.is_near(2.934, 0.001) and glide.tub.velocity.y.is_near(5.868, 0.001)
}

test "it bounces back off an island" {
  glide = Tub { position: vec2(0.0, 13.65), velocity: vec2(0.0, 10.0) }.glide(one_island)
  expect glide.impact.is_near(9.78, 0.001)
  expect glide.tub.position.y.is_near(13.7, 0.001) and glide.tub.velocity.y.is_near(-4.181, 0.001)
}

test "the ropes keep it in the bay" {
  side = each(-1.0, 1.0)
  glide =
    Tub { position: vec2(15.69 * side, 0.0), velocity: vec2(5.0 * side, 0.0) }.glide(one_island)
  expect glide.tub.position.x.is_near(15.7 * side, 0.001) and glide.tub.velocity.x * side < 0.0
}

test "nothing that it hits speeds it up" (x: i8, y: u8, across: i8, along: i8) {
  tub = Tub { position: vec2(F64(x), F64(y)) / 7.0, velocity: vec2(F64(across), F64(along)) / 10.0 }

  expect tub.glide(one_island).tub.velocity.length() <= tub.velocity.length()
}
