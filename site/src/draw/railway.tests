import shading { vec2 }
import ../days/monday

// On Monday, track runs due east along row 5, through places 106 to 109.
test "wagons keep to the left, so that they can pass" {
  railway = Railway(monday.new().start)
  middle = center_of(107) + vec2(0.5, 0)
  eastbound = railway.pose(106, 107, 108, 109, 0.5)
  westbound = railway.pose(109, 108, 107, 106, 0.499)
  expect (eastbound.at - middle - vec2(0, -0.15)).length() < 0.01 and eastbound.heading.x > 0.99
  expect (westbound.at - middle - vec2(0, 0.15)).length() < 0.01 and westbound.heading.x < -0.99
}

test "the nearest point of a bend is found from either side" {
  bend = Bend { from: vec2(-0.5, 0), via: vec2(0, 0), to: vec2(0.25, 0.43) }
  beside = bend.point(0.3) + bend.velocity(0.3).perpendicular() * F32(each(-0.25, 0.25))
  expect (bend.nearest(beside) - 0.3).abs() < 0.01
}
