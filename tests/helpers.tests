// Ways to read and compare answers, for tests on any subject.
import mapcoords { Projection, Recommendation, Tile }

pub fn rounded(pair: (F64, F64), places: Int = 2) -> (F64, F64) {
  (pair.0.round_to(places), pair.1.round_to(places))
}

// Compares floats by their bits, so that NaN is equal to itself and 0 isn't equal to -0.
pub fn are_identical(a: (F64, F64), b: (F64, F64)) -> Bool {
  a.0.bits() == b.0.bits() and a.1.bits() == b.1.bits()
}

// How far the zoom 0 square's edges are from (0, 0), in meters.
pub fn half_side(map: Projection) -> F64 { map.bounds(Tile { zoom: 0, column: 0, row: 0 }).right }

// The recommendation for a list that has a valid place.
pub fn best_for(latitudes: [F64], longitudes: [F64]) -> Recommendation {
  mapcoords.recommend(latitudes, longitudes) else panic("there are valid places")
}
