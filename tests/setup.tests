// A projection is the one that was asked for, and says which one it is.
import mapcoords { Projection, recommend }

test "an Arctic map that's true south of the equator doesn't read as an Antarctic one" {
  best = recommend([-50.0, 0.0, 88.0], [0.0; 3]) else panic("there are valid places")
  expect best.projection.surface is :polar(:north, _)
  expect "{best.projection}" == "north polar stereographic, true at -18.43, centered on 0"
}
