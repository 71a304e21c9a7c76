# mapcoords
Converts long lists of latitudes and longitudes to flat map positions and back, measures the stretch
at each place, numbers its map tiles, and recommends the projection that stretches the places least.
The Earth is a sphere of radius 6,378,137 m. Angles are in degrees, and positions are in meters, with
x to the right and y up. **There and back moves a place by at most a micrometer.**

Add it to a program with `stet add DIR local/mapcoords`, where DIR is this folder.

```stet
import local/mapcoords { Projection }

fn main() {
  latitudes = [51.5074, 89.0, 40.4168]
  longitudes = [-0.1278, 0.0, -3.7038]

  web = Projection.web_mercator()
  positions = web.project(latitudes, longitudes)
  tiles = web.tiles_at(positions.xs, positions.ys, 10)
  for i, flag in positions.flags {
    if positions.get(i) is some((x, y)) and tiles.get(i) is some(tile) {
      Console.print("{x.round()}, {y.round()} is in tile {tile}")
    } else {
      Console.print("place {i} is {flag.name}")
    }
  }

  if mapcoords.recommend(latitudes, longitudes) is some(best) {
    Console.print("{best.projection}")
  }
}
```
```text
-14227, 6711542 is in tile 10/511/340
place 1 is outside
-412305, 4926697 is in tile 10/501/386
polar stereographic, true at 54.65, centered on -1.85
```
demo/main.stet is a longer example. Build it with `stet build demo/main.stet -o tmp/demo`.

## Projections
| Made by | `:angles` | `:areas` | `:distances` | Usable latitudes |
|-|-|-|-|-|
| `Projection.cylindrical(preserves, standard_parallel = 0, central_meridian = 0)` | Mercator | Cylindrical equal-area | Equirectangular | ±85.0511, or all for `:distances` |
| `Projection.conic(preserves, first_parallel, second_parallel, central_meridian = 0)` | Lambert conformal | Albers | Equidistant | From 85.0511 on the cone's side to 60 on the other |
| `Projection.polar(preserves, pole, central_meridian = 0)` | Stereographic | Lambert equal-area | Equidistant | From the pole to 60 past the equator |

`Projection.web_mercator()` is the usual web map, and `Projection.stereographic(pole,
standard_parallel, central_meridian = 0)` is a polar map that's true to scale where you choose. Bad
settings fail with a `SetupError`.

## Calls
Each takes two lists, which have to be the same length, or it panics.

| Call | What it returns |
|-|-|
| `map.project(latitudes, longitudes)` | `xs`, `ys` and `flags` |
| `map.unproject(xs, ys)` | `latitudes`, `longitudes` and `flags` |
| `map.stretch(latitudes, longitudes)` | The `north_south` and `east_west` scales, where 1 is true, and `flags` |
| `map.tiles_at(xs, ys, zoom)` | `columns` and `rows`, for a zoom from 0 to 30. `map.bounds(tile)` gives a tile's edges |
| `recommend(latitudes, longitudes)` | The `projection` whose `worst_stretch` at any of the places is least, or none if no place is valid |
| `rank_projections(latitudes, longitudes)` | The best of each kind that can show them all, least stretch first |

Item i of a result is always about point i. A point's flag is `:usable`, `:outside` the usable area,
or `:invalid` if it isn't finite or is past latitude ±90 or longitude ±360. A flagged point's numbers
are NaN, its column and row are `no_tile`, and the result's `get(i)` returns none for it.

`project_into`, `unproject_into`, `stretch_into` and `tiles_into` write to lists that you already have.

## Speed
The loops are vectorized, use the package's own polynomials (src/trig.stet), and share a long list
among the cores. These are nanoseconds for each of 10 million places, across the nine kinds of
projection, on a Xeon with AVX-512. To time your own machine, build bench/main.stet as you would the
demo.

| Cores | `project` | `project_into` | `unproject_into` | `stretch_into` | `tiles_into` | `recommend` |
|-|-|-|-|-|-|-|
| 1 | 3.8 to 6.6 | 2.3 to 5.3 | 2.9 to 6.8 | 2.2 to 4.6 | 2.0 | 5 |
| 4 | 1.2 to 1.9 | 0.6 to 1.2 | 0.9 to 1.4 | 0.6 to 1.2 | 0.6 | 1.4 |

That machine is shared, and the same code can take twice as long when it's busy. A recommendation
for a short list takes about 5 microseconds. A call allocates only its results, apart from at most
400 KB in a recommendation.

bench/load.stet is a mapping app's whole load: a worldwide layer of 20 million places, ten regions of
a million and 2,000 tracks. A round of it takes about 1 s on four cores, and 2.8 s on one.

## What's proved
- `project` and `stretch` give each place its own flag, at its own index. It's flagged exactly when it's
  invalid or beyond the projection's `south_limit` or `north_limit`, and its numbers are then NaN.
- `unproject` gives one answer for each position, which is either a place in the usable area, or
  flagged and NaN. That it flags the right positions is only tested.
- A position in the square of the zoom 0 tile gets one tile at every zoom level, and any other gets
  none. Each of its tiles is a quarter of the one before (proved.stet).
- No index or integer overflow can panic. The recommender checks three assumptions of its own as it
  runs, and would panic if one were false.

## What's only tested
- Positions are within a micrometer of the textbook formulas, and match published examples.
- The round trip is within a micrometer. The worst that a search of 36 million places found was 0.08.
- Every call gives exactly the answers of a plain version that takes one point at a time.
- The stretch is what a ruler finds on the map.
- Every usable place lands in the zoom 0 square, and is inside the `bounds` of its tile and of no
  neighbor. Web Mercator's tiles are OpenStreetMap's.
- A recommendation shows every valid place and has the stretch that it reports, and no randomly chosen
  rival stretches the places less.
