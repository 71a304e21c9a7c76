// Picks a map for a few cities, and shows where each one goes on it.
import mapcoords

data City { name: Str, latitude: F64, longitude: F64 }

const cities = [
  City { name: "Lisbon", latitude: 38.7223, longitude: -9.1393 },
  City { name: "Reykjavik", latitude: 64.1466, longitude: -21.9426 },
  City { name: "Berlin", latitude: 52.52, longitude: 13.405 },
  City { name: "A typo", latitude: 525.2, longitude: 13.405 },
  City { name: "Athens", latitude: 37.9838, longitude: 23.7275 },
  City { name: "Helsinki", latitude: 60.1699, longitude: 24.9384 },
]

fn percent(stretch: F64) -> Text { "{((stretch - 1.0) * 100.0).to_fixed(2)}%" }

fn kilometers(meters: F64) -> Text { (meters / 1000.0).to_fixed(1).pad_start(7) }

fn main() {
  latitudes = cities.map(city => city.latitude)
  longitudes = cities.map(city => city.longitude)

  ranking = mapcoords.rank_projections(latitudes, longitudes)
  for candidate in ranking {
    Console.print("{percent(candidate.worst_stretch).pad_start(7)}  {candidate.projection}")
  }

  best = ranking.first() else panic("some of the cities are valid")
  map = best.projection
  positions = map.project(latitudes, longitudes)
  stretches = map.stretch(latitudes, longitudes)
  tiles = map.tiles_at(positions.xs, positions.ys, 8)
  places = map.unproject(positions.xs, positions.ys)

  Console.print("\nOn the first of those:")
  for i, city in cities {
    name = city.name.pad_end(10)
    (some((x, y)), some(stretch), some(tile), some((latitude, longitude))) = (
      positions.get(i),
      stretches.get(i),
      tiles.get(i),
      places.get(i),
    ) else {
      Console.print("{name} is flagged as {positions.flags[i].name}")
      continue
    }

    at = "x {kilometers(x)} km, y {kilometers(y)} km"
    back = "{latitude.to_fixed(4)}, {longitude.to_fixed(4)}"
    Console.print("{name} {at}, stretch {percent(stretch.worst())}, tile {tile}, back to {back}")
  }
}
