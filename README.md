# mapcoords
Converts long lists of latitudes and longitudes to flat map positions and back, measures the stretch
at each place, numbers its map tiles, and recommends the projection that stretches the places least.
The Earth is a sphere of radius 6,378,137 m. Angles are in degrees, and positions are in meters, with
x to the right and y up. **There and back moves a place by at most a micrometer.**

Add it to a program with `stet add DIR local/mapcoords`, where DIR is this folder.

```stet
import local/mapcoords { Projection }

fn main() {
  latitudes = [51.5074, 89.0, 40.4168]
  longitudes = [-0.1278, 0.0, -3.7038]

  web = Projection.web_mercator()
  positions = web.project(latitudes, longitudes)
  tiles = web.tiles_at(positions.xs, positions.ys, 10)
  for i, flag in positions.flags {
    if positions.get(i) is some((x, y)) and tiles.get(i) is some(tile) {
      Console.print("{x.round()}, {y.round()} is in tile {tile}")
    } else {
      Console.print("place {i} is {flag.name}")
    }
  }

  if mapcoords.recommend(latitudes, longitudes) is some(best) {
    Console.print("{best.projection}")
  }
}
```
```text
-14227, 6711542 is in tile 10/511/340
place 1 is outside
-412305, 4926697 is in tile 10/501/386
north polar stereographic, true at 54.65, centered on -1.85
```
demo/main.stet is a longer example. Build it with `stet build demo/main.stet -o tmp/demo`.

## Projections
| Made by | `:angles` | `:areas` | `:distances` | Usable latitudes |
|-|-|-|-|-|
| `Projection.cylindrical(preserves, standard_parallel = 0, central_meridian = 0)` | Mercator | Cylindrical equal-area | Equirectangular | ±85.0511, or all for `:distances` |
| `Projection.conic(preserves, first_parallel, second_parallel, central_meridian = 0)` | Lambert conformal | Albers | Equidistant | From 85.0511 on the cone's side to 60 on the other |
| `Projection.polar(preserves, pole, central_meridian = 0)` | Stereographic | Lambert equal-area | Equidistant | From the pole to 60 past the equator |

`Projection.web_mercator()` is the usual web map, and `Projection.stereographic(pole,
standard_parallel, central_meridian = 0)` is a polar map that's true to scale where you choose. Bad
settings fail with a `SetupError`.

## Calls
Each takes two lists, which have to be the same length, or it panics.

| Call | What it returns |
|-|-|
| `map.project(latitudes, longitudes)` | `xs`, `ys` and `flags` |
| `map.unproject(xs, ys)` | `latitudes`, `longitudes` and `flags` |
| `map.stretch(latitudes, longitudes)` | The `north_south` and `east_west` scales, where 1 is true, and `flags` |
| `map.tiles_at(xs, ys, zoom)` | `columns` and `rows`, for a zoom from 0 to 30. `map.bounds(tile)` gives a tile's edges |
| `recommend(latitudes, longitudes)` | The `projection` whose `worst_stretch` at any of the places is least, or none if no place is valid |
| `rank_projections(latitudes, longitudes)` | The best of each kind that can show them all, least stretch first |

Item i of a result is always about point i. A point's flag is `:usable`, `:outside` the usable area,
or `:invalid` if it isn't finite or is past latitude ±90 or longitude ±360. A flagged point's numbers
are NaN, its column and row are `no_tile`, and the result's `get(i)` returns none for it.

`project_into`, `unproject_into`, `stretch_into` and `tiles_into` write to lists that you already have.

A recommendation, and every map in a ranking, is centered opposite the widest gap between the valid
places' longitudes, which may be across 180. If that gap is 5 degrees or less, the layer is worldwide,
and they're centered on Greenwich.

## Speed
The loops are vectorized, use the package's own polynomials (src/trig.stet), and share a long list
among the cores. These are nanoseconds for each of 10 million places, across the nine kinds of
projection, on a Xeon with AVX-512. To time your own machine, build bench/main.stet as you would the
demo.

| Cores | `project` | `project_into` | `unproject_into` | `stretch_into` | `tiles_into` | `recommend` |
|-|-|-|-|-|-|-|
| 1 | 3.8 to 6.6 | 2.3 to 5.3 | 2.9 to 6.8 | 2.2 to 4.6 | 2.0 | 5 |
| 4 | 1.2 to 1.9 | 0.6 to 1.2 | 0.9 to 1.4 | 0.6 to 1.2 | 0.6 | 1.4 |

That machine is shared, and the same code can take twice as long when it's busy. A recommendation
for a short list takes about 5 microseconds. A call allocates only its results, apart from at most
400 KB in a recommendation.

bench/load.stet is a mapping app's whole load: a worldwide layer of 20 million places, ten regions of
a million and 2,000 tracks. A round of it takes about 1 s on four cores, and 2.8 s on one.

## What's proved
These hold for every call that returns, at any length. The laws about several calls are in proved.stet.
- **A projection has the settings that you asked for,** and they're refused only if one is out of range.
- **Each point gets its own answers.** Item i from `project`, `stretch`, `unproject` and `tiles_at` is
  what the package's formula gives for point i alone. Each `_into` call gives exactly the same, whatever
  its lists held before. That the formulas are the right ones is only tested.
- **A place is flagged** exactly when it's invalid or beyond the projection's `south_limit` or
  `north_limit`. Its numbers are then NaN, and if you pass them on, they get no place and no tile.
- **A position is flagged** as `:invalid` exactly when it isn't finite. A finite one is `:outside` unless
  the inverse formulas put it within 1e-10 degrees of the usable area. A flagged position's place is
  NaN, and any other's is in the usable area.
- **A position in the square of the zoom 0 tile is in exactly one tile at each zoom level,** however the
  floats round. It's inside the `bounds` of the tile that it's given and of no other, and that tile is a
  quarter of the one before. A position beyond the square has none.
- **Every usable place is in exactly one tile too,** since `project` only returns positions in that
  square. That the formulas put them there is checked on every call, and isn't proved.
- **There's a recommendation** exactly when a place is valid. It can show every valid place, and so can
  the rest of the ranking. The ranking is in order of `worst_stretch`, to 12 decimal places, and none of
  it beats the recommendation. That those figures are right, and the least possible, is only tested.
- **A worldwide layer is centered on Greenwich.** If no gap between the valid places' longitudes is
  wider than 5 degrees, as floats measure it, the recommendation and the whole ranking are centered on 0.
  Where any other layer is centered is only tested.
- No index or integer overflow can panic. A call panics only on lists of different lengths, on a zoom
  or a tile that's out of range, or at one of the checks below.

## What's checked as it runs
Only a bug in the package could fail these, and it would then panic. That they pass is only tested.
- On every call, `project` checks that the formulas put each usable place in the zoom 0 square, or
  within a micrometer of it. One that's just beyond is moved to the edge, and its x and y are proved to
  move by at most a micrometer. The most that a search found was 0.07 micrometers.
- A new projection checks that its square is from 360 km to 3.6 million km wide, which the proofs about
  rounding need. A recommendation makes projections, and has no other check.

## What's only tested
- Positions are within a micrometer of the textbook formulas, and match published examples. The usable
  latitudes are those in the table.
- The round trip is within a micrometer. The worst that a search of 36 million places found was 0.08.
- `unproject` accepts every usable place's position, and one that it accepts is where its place is drawn.
  On the cut, opposite the central meridian, the place may be drawn on the map's other edge.
- Every call gives exactly the answers of a plain version that takes one point at a time.
- The stretch is what a ruler finds on the map.
- The zoom 0 square is the smallest that holds the usable area, to half a micrometer, on all nine kinds
  of projection. Web Mercator's tiles are OpenStreetMap's.
- A recommendation's map is cut at the widest gap between the places, if that's over 5 degrees.
- A recommendation has the stretch that it reports, and no rival stretches the places less, among
  random ones and a grid of every kind.
