// Made-up layers of GPS fixes and points of interest, like those that a mapping app has.
import random

pub data Layer { latitudes: List<F64>, longitudes: List<F64> }
  where longitudes.size == latitudes.size

// A region that crosses longitude 180 has an east beyond it.
type Region { south: F64, north: F64, west: F64, east: F64 }

const inhabited = Region { south: -55.0, north: 71.0, west: -180.0, east: 180.0 }

const regions = [
  Region { south: 25.0, north: 49.0, west: -125.0, east: -67.0 },    // The United States
  Region { south: -33.0, north: 5.0, west: -74.0, east: -35.0 },     // Brazil
  Region { south: 47.3, north: 55.0, west: 5.9, east: 15.0 },        // Germany
  Region { south: 8.0, north: 35.0, west: 68.0, east: 97.0 },        // India
  Region { south: -43.0, north: -11.0, west: 113.0, east: 154.0 },   // Australia
  Region { south: -55.0, north: -18.0, west: -75.0, east: -67.0 },   // Chile
  Region { south: -11.0, north: 6.0, west: 95.0, east: 141.0 },      // Indonesia
  Region { south: -25.0, north: 10.0, west: 160.0, east: 215.0 },    // The Pacific
  Region { south: 66.0, north: 90.0, west: -180.0, east: 180.0 },    // The Arctic
  Region { south: -90.0, north: -62.0, west: -180.0, east: 180.0 },  // The Antarctic
]

// A few of its places are beyond latitude 85.
pub fn worldwide(edit rng: random.Rng, count: Size) -> Layer {
  var layer = around_towns(edit rng, inhabited, 5000, count)
  for _ in 0..min(count, 40) {
    layer.latitudes[rng.below(count)] = between(edit rng, 85.1, 89.9) * either_sign(edit rng)
  }

  layer
}

pub fn regional(edit rng: random.Rng, count: Size) -> List<Layer> {
  regions.map(region => around_towns(edit rng, region, 300, count))
}

// A route of 100 to 10,000 fixes, some tens of meters apart.
pub fn track(edit rng: random.Rng) -> Layer {
  var (latitude, longitude) = inhabited.any_place(edit rng)
  var heading = between(edit rng, 0.0, 6.28)
  layer_of(rng.next(), rng.between(100, 10_000), () => {
    heading += 0.1 * rng.normal()
    latitude += 3e-4 * heading.cos()
    longitude += 3e-4 * heading.sin()
    (latitude, longitude)
  })
}

// Each place is near a random town, and the first towns are the largest.
fn around_towns(edit rng: random.Rng, region: Region, town_count: Size, count: Size) -> Layer {
  towns = List.filled_by(town_count, _ => region.any_place(edit rng))
  layer_of(rng.next(), count, () => {
    (latitude, longitude) = towns[rng.below(rng.between(1, town_count))]
    (north, east) = (rng.float() - rng.float(), rng.float() - rng.float())
    ((latitude + 0.3 * north).clamp(-90.0, 90.0), longitude + 0.4 * east)
  })
}

// Spoils about one place in 1,000.
fn layer_of(seed: u64, count: Size, next: fn() -> (F64, F64)) -> Layer {
  var rng = random.new(Int(seed >> 1))
  var latitudes = List.filled(count, 0.0), longitudes = List.filled(count, 0.0)
  for i in 0..count {
    (latitude, longitude) = next()
    (latitudes[i], longitudes[i]) = match rng.below(3000) {
      0 => (F64.nan(), F64.nan())
      1 => (latitude + 200.0, longitude)
      2 => (latitude, 999.0)
      else => (latitude, if longitude > 180.0 { longitude - 360.0 } else { longitude })
    }
  }

  Layer { latitudes, longitudes }
}

fn Region.any_place(self, edit rng: random.Rng) -> (F64, F64) {
  (between(edit rng, @south, @north), between(edit rng, @west, @east))
}

fn between(edit rng: random.Rng, low: F64, high: F64) -> F64 { low + (high - low) * rng.float() }

fn either_sign(edit rng: random.Rng) -> F64 {
  if rng.chance(0.5) { 1.0 } else { -1.0 }
}
