# mapcoords
This package is for mapping apps, which receive places as latitudes and longitudes and have to draw
them on a flat screen. It converts long lists of places to map positions and back. It also measures how
much the map stretches each place, numbers the map's tiles, recommends the projection that stretches
your places least, and puts the places and tiles on a screen.

The Earth is treated as a sphere of radius 6,378,137 m. Angles are in degrees, and positions are in
meters, with x to the right and y up. **Converting a place to the map and back moves it by at most a
micrometer.**

## Getting started
Add the package to a program with `stet add DIR local/mapcoords`, where DIR is this folder. This program
converts three places, finds their tiles and asks for a better map. The second place is too far north
for the usual web map, so it's flagged, and keeps its place in the list.

```stet
import local/mapcoords { Projection }

fn main() {
  latitudes = [51.5074, 89.0, 40.4168]
  longitudes = [-0.1278, 0.0, -3.7038]

  web = Projection.web_mercator()
  positions = web.project(latitudes, longitudes)
  tiles = web.tiles_at(positions.xs, positions.ys, 10)
  for i, flag in positions.flags {
    if positions.get(i) is some((x, y)) and tiles.get(i) is some(tile) {
      Console.print("{x.round()}, {y.round()} is in tile {tile}")
    } else {
      Console.print("place {i} is {flag.name}")
    }
  }

  if mapcoords.recommend(latitudes, longitudes) is some(best) {
    Console.print("{best.projection}")
  }
}
```
```text
-14227, 6711542 is in tile 10/511/340
place 1 is outside
-412305, 4926697 is in tile 10/501/386
north polar stereographic, true at 54.65, centered on -1.85
```
Run it with `stet run FILE`. There's a longer example in this folder, which you can run with
`stet run demo/main.stet`.

## Projections
A projection flattens the globe onto a cylinder, a cone or a plane at a pole, and preserves either
angles, areas or distances along the meridians. That makes nine kinds.

| Made by | `:angles` | `:areas` | `:distances` | Usable latitudes |
|-|-|-|-|-|
| `Projection.cylindrical(preserves, standard_parallel = 0, central_meridian = 0)` | Mercator | Cylindrical equal-area | Equirectangular | ±85.0511, or all for `:distances` |
| `Projection.conic(preserves, first_parallel, second_parallel, central_meridian = 0)` | Lambert conformal | Albers | Equidistant | From 85.0511 on the cone's side to 60 on the other |
| `Projection.polar(preserves, pole, central_meridian = 0)` | Stereographic | Lambert equal-area | Equidistant | From the pole to 60 past the equator |

`Projection.web_mercator()` is the usual web map, and `Projection.stereographic(pole,
standard_parallel, central_meridian = 0)` is a polar map that's true to scale where you choose. Bad
settings fail with a `SetupError`.

## Converting lists
Each call takes two lists, and panics if they aren't the same length.

| Call | What it returns |
|-|-|
| `map.project(latitudes, longitudes)` | `xs`, `ys` and `flags` |
| `map.unproject(xs, ys)` | `latitudes`, `longitudes` and `flags` |
| `map.stretch(latitudes, longitudes)` | The `north_south` and `east_west` scales, where 1 is true, and `flags` |
| `map.tiles_at(xs, ys, zoom)` | `columns` and `rows`, for a zoom from 0 to 30. `map.bounds(tile)` gives a tile's edges |
| `recommend(latitudes, longitudes)` | The `projection` whose `worst_stretch` at any of the valid places is least, or none if no place is valid |
| `rank_projections(latitudes, longitudes)` | The best of each kind that can show them all, least stretch first. It has no cones if the outermost latitudes mirror each other, to within rounding |

Item i of a result is always about point i. A point's flag is `:usable`, `:outside` the usable area,
or `:invalid` if it isn't finite or is past latitude ±90 or longitude ±360. A flagged point's numbers
are NaN, its column and row are `no_tile`, and the result's `get(i)` returns none for it.

At zoom 0 there's one tile, a square around (0, 0) that holds the whole usable area. Each deeper level
cuts every tile into four.

`project_into`, `unproject_into`, `stretch_into` and `tiles_into` do the same jobs faster, by writing to
lists that you already have.

## Views
A view is the part of a map that a screen shows. It has a `projection`, a `center` position in the zoom 0
square, a `zoom` from 0 to 30, and a `width` and `height` of 1 to 16,384 pixels. A tile is 256 pixels
wide. Pixels run right and down from (0, 0) at the top left corner, and a place's pixel isn't rounded.

This program fits the same places to a small screen, and lists what to draw.

```stet
import local/mapcoords { Projection, View }

fn main() {
  latitudes = [51.5074, 89.0, 40.4168]
  longitudes = [-0.1278, 0.0, -3.7038]

  view = View.fit(Projection.web_mercator(), latitudes, longitudes, 320, 240, margin: 20)
  pixels = view.pixels_of(latitudes, longitudes)
  for i, is_on_screen in pixels.on_screen {
    if is_on_screen {
      Console.print("place {i} is at {pixels.xs[i].round()}, {pixels.ys[i].round()}")
    }
  }

  for each in view.tiles() {
    Console.print("tile {each.tile} is at {each.x}, {each.y}")
  }
}
```
```text
place 0 is at 181, 29
place 2 is at 140, 211
tile 4/7/5 is at -74, -53
tile 4/8/5 is at 182, -53
tile 4/7/6 is at -74, 203
tile 4/8/6 is at 182, 203
```

| Call | What it returns |
|-|-|
| `View.new(map, (x, y), zoom, width, height)` | The view around that position |
| `View.fit(map, latitudes, longitudes, width, height, margin = 0, deepest_zoom = 18)` | The view centered midway between the usable places' outermost positions, at the deepest zoom that has them all on screen and at least `margin` pixels from its edges, and then sharpened |
| `view.pixels_of(latitudes, longitudes)` | `xs`, `ys`, `flags` and `on_screen`. A usable place keeps its pixel when it's off screen. A flagged one gets NaN, and is never on screen |
| `view.places_at(xs, ys)` | What `unproject` gives for those pixels' positions, on screen or off |
| `view.tiles()` | Each `tile` with any part on screen, and the `x` and `y` of its top left corner, by rows from the top. The map doesn't repeat beyond its square |
| `view.dragged(right, down)` | The view in which every place has moved so many pixels |
| `view.zoomed(zoom, x, y)` | The view at that zoom with the same position under that pixel |
| `view.sharpened()` | The view with the nearest center in the zoom 0 square that puts its tiles' corners on whole pixels. A tie moves the tiles right, or down |

`pixels_into` and `places_into` write to lists that you already have.

**Draw a sharp view, so that its tiles aren't blurred.** A fitted or sharpened view's tile corners are
exact whole numbers, and its places move with them. A sharp view stays sharp when it's dragged by whole
pixels, or zoomed to the same or a deeper level about a whole pixel, unless it stops at the square's edge.
New views and other moves keep their fractions, so call `sharpened` when a gesture ends.

A call fails with the first `ViewError` that applies. For `new` that's `:bad_size` or `:bad_center`.
For `fit` it's `:bad_size`, `:bad_margin` (negative, or at least half the width or height),
`:no_usable_place` or `:does_not_fit` even at zoom 0. For a drag or a zoom it's `:not_finite`.

## Edge cases
### The map's cut
A cylinder or a cone is cut opposite its central meridian. If a longitude less the central meridian is
beyond ±180 by at most 5e-13 degrees, the place is drawn where exactly ±180 would put it, so an outline
that was clipped at 180.00000000000003 doesn't jump. Farther beyond, it wraps to the other edge.

**Places on both sides of the cut get a wide view.** On Web Mercator, longitudes 179 and -179 are at
opposite ends of the map, so their fit shows the whole world's width. Another central meridian avoids
that, as in `Projection.cylindrical(:angles, central_meridian: 180.0)`. That map has its own tile
numbers.

### Recommendations
A recommendation, and every map in a ranking, is centered opposite the widest gap between the valid
places' longitudes, which may be across 180. If that gap is 5.0001 degrees or less, the layer of places
is worldwide, and they're centered on Greenwich. Otherwise every gap within 0.0001 degrees of the widest
ties with it, which allows for single-precision data. A tie goes to the gap across 180, or else the
westernmost. A place on 180 counts as at -180, so the gap to its west is the one across 180, and a
layer that's all on 180 is centered on -180.

A cone whose parallels mirror each other, such as -30 and 30, comes back as the cylinder that it is.
That's why a ranking has no cones when the southernmost and northernmost places mirror each other. If
only rounding keeps them from mirroring, it may lack some of the cones or all of them.

### Fits
A fit measures its margin before it's sharpened, so a place can end up half a pixel into the margin.
It's never off screen. With a margin of 0, a fit passes over a zoom whose sharp view would lose a place,
and if that's zoom 0, the places don't fit.

A fit also counts a valid place that's at most a millionth of a degree beyond a latitude limit, as if it
were on that limit. So it takes Web Mercator's usual bounds of ±85.051129. Everywhere else such a place
is flagged as outside, and it has no pixel.

### The edges of the screen and the square
The screen includes its left and top edges, and its right or bottom edge only where that's the square's
too. A place within a micrometer of an edge or a margin may count as on either side of it.

**An on-screen place's pixel, rounded down, is in your image, unless the place is on the square's right
or bottom edge.** There it can be at exactly the width or the height.

A drag or a zoom that would take the center beyond the zoom 0 square stops at the square's nearest
position.

### Allowances for rounding
Rounding may decide either way exactly at one of these limits.

| Degrees | What it allows |
|-|-|
| 5e-13 | A longitude this far past a cylinder's or a cone's cut is drawn on the cut |
| 1e-10 | A position this far beyond the map's edge converts back to a place on the edge |
| 0.000001 | A fit counts a valid place this far beyond a latitude limit as on the limit |
| 5.0001 | A layer whose widest gap is this wide is still worldwide |
| 0.0001 | A gap that's this much narrower than the widest ties with it |

## Speed
The loops are vectorized, use the package's own polynomials (src/trig.stet), and share a long list
among the cores. These are nanoseconds for each of 10 million places, across the nine kinds of
projection, on a Xeon with AVX-512. To time your own machine, run
`stet build bench/main.stet -o tmp/bench`, and then tmp/bench.

| Cores | `project` | `project_into` | `unproject_into` | `stretch_into` | `tiles_into` | `recommend` |
|-|-|-|-|-|-|-|
| 1 | 3.8 to 6.6 | 2.3 to 5.3 | 2.9 to 6.8 | 2.2 to 4.6 | 2.0 | 5 |
| 4 | 1.2 to 1.9 | 0.6 to 1.2 | 0.9 to 1.4 | 0.6 to 1.2 | 0.6 | 1.4 |

That machine is shared, and the same code can take twice as long when it's busy. A recommendation
for a short list takes about 5 microseconds. A call allocates only its results, apart from at most
400 KB in a recommendation.

`pixels_into` and `places_into` take 1.2 to 1.8 times as long as `project_into` and `unproject_into`. A
fit takes about as long as `project_into`, and a microsecond or two to choose its view. It keeps only
64 positions at a time on each core.

bench/load.stet is a mapping app's whole load: a worldwide layer of 20 million places, ten regions of
a million and 2,000 tracks. A round of it takes about 1 s on four cores, and 2.8 s on one.

## What's proved
These hold for every call that returns, at any length and however the floats round. The laws about
several calls are in proved.stet. **The proofs take the formulas as given.** Whether those are the right
ones, and all else that isn't proved, is under "What's only tested".

### Places, positions and tiles
- **A projection has the settings that you asked for,** and they're refused only if one is out of range.
  The central meridian is brought within ±180, and a cone with mirrored parallels comes back as a
  cylinder.
- **Each point gets its own answers.** Item i from `project`, `stretch`, `unproject` and `tiles_at` is
  what the formula gives for point i alone. Each `_into` call gives exactly the same, whatever its lists
  held before.
- **A place is flagged** exactly when it's invalid or beyond the projection's `south_limit` or
  `north_limit`. Its numbers are then NaN, and if you pass them on, they get no place and no tile.
- **A place just past a cylinder's or a cone's cut,** by at most 5e-13 degrees, is drawn exactly where
  one on the cut is.
- **A position is flagged** as `:invalid` exactly when it isn't finite. A finite one is `:outside` unless
  the inverse formulas put it within 1e-10 degrees of the usable area. A flagged position's place is
  NaN, and any other's is in the usable area.
- **A position in the zoom 0 square is in exactly one tile at each zoom level.** It's inside the `bounds`
  of that tile and of no other, and zooming in finds it in one of that tile's four quarters. A position
  beyond the square has no tile.
- **Every usable place is in exactly one tile too,** since `project` checks on every call that its
  position is in that square.

### Recommendations
- **There's a recommendation** exactly when at least one place is valid. It can show every valid place,
  and so can every map in the ranking.
- **The ranking is in order of the `worst_stretch` that it reports,** to 12 decimal places, and no map in
  it reports less than the recommendation does.
- **A worldwide layer is centered on Greenwich.** If no gap between the valid places' longitudes is
  wider than 5.0001 degrees, the recommendation and the whole ranking are centered on 0. Rounding can
  make a gap of exactly 5.0001 count as wider.

### Views
- **A view gives each point its own answers too.** A place has the flag that `project` gives it, and a
  flagged one has NaNs and is off screen. A pixel gets what `unproject` gives for its position, and is
  `:invalid` exactly when it isn't finite.
- **A usable place is on screen** exactly when its position on the map is within the screen's edges.
- **An on-screen place's pixel is in the image.** Its x is at least 0 and less than the width, or equals
  the width where both the place and the screen's right edge are on the square's. The same goes for y.
- **If a place is on screen, its tile is among the view's tiles.** Those are exactly the tiles of its
  zoom that overlap the screen, each once, by rows and from left to right.
- **A fitted view has every usable place on screen,** and also the point on the limit for each valid
  place that's at most a millionth of a degree beyond one. It keeps them `margin` pixels from the edges,
  less the half pixel that sharpening may move them.
- **A sharpened or fitted view has every tile's corner on exactly a whole pixel,** and sharpening it
  again changes nothing.
- **Sharpening changes only the center,** which stays in the square and moves by at most half a pixel
  each way. This half pixel and a fit's are right to a micrometer if the zoom 0 square is at most
  200,000 km wide.
- **A new view has the settings that you asked for.** A drag or a zoom keeps its center in the square,
  and is refused exactly when one of its numbers isn't finite.
- **A sharp view stays sharp** when it's dragged by whole pixels, or zoomed no shallower about a whole
  pixel, unless its center ends up on the square's edge.
- **`new` and `fit` refuse** a bad size, center or margin, or a list with no place that a fit counts, with
  the first error that applies. Their only other error is a fit's `:does_not_fit`.

### Panics
No index or integer overflow can panic. A call panics only on lists of different lengths, on a zoom or
a tile that's out of range, or at one of the checks below.

## What's checked as it runs
Only a bug in the package could fail one of these checks, and the call would then panic.
- On every call, `project` checks that the formulas put each usable place in the zoom 0 square, or
  within a micrometer of it. One that's just beyond is moved to the edge, and its x and y are proved to
  move by at most a micrometer. The most that a search found was 0.07 micrometers.
- A new projection checks that its square is from 360 km to 3.6 million km wide, which the proofs about
  rounding need. A recommendation makes projections, and has no other check.
- `pixels_of` and a fit make the same check as `project`. A fit also checks that its center is in the
  square.

## What's only tested
**That the formulas are the right ones is only tested.** That goes for positions, stretch and pixels, for
the usable latitudes and the zoom 0 square's size, and for where a screen's edges and margins lie on the
map. It's also only tested that the checks above always pass.

### Places, positions and tiles
- Positions are within a micrometer of the textbook formulas, and match published examples. The usable
  latitudes are those in the table.
- A place that's more than 5e-13 degrees past the cut wraps to the other edge.
- The round trip is within a micrometer. The worst that a search of 36 million places found was 0.08.
- `unproject` accepts every usable place's position, and one that it accepts is where its place is drawn.
  On the cut, opposite the central meridian, the place may be drawn on the map's other edge.
- Every call gives exactly the answers of a plain version that takes one point at a time.
- The stretch is what a ruler finds on the map.
- The zoom 0 square is the smallest that holds the usable area, to half a micrometer, on all nine kinds
  of projection. No map's is over 200,000 km wide. Web Mercator's tiles are OpenStreetMap's.

### Recommendations
- A layer that isn't worldwide has its map cut at the widest gap between the places, and a tie goes by
  the rule above, however a grid is written or rounded.
- Each map in a ranking has the stretch that it reports. No rival stretches the places less than the
  recommendation does, among random ones and a grid of every kind.
- A ranking has no cones when the outermost latitudes mirror each other.

### Views
- A place's or a tile's pixel is right to a micrometer on the map, so tiles line up with places. A drag
  or a zoom moves the map by the right amount, to a micrometer too.
- A usable place converts to its pixel and back as usable, within ten micrometers. The worst that a
  search of 312 million round trips found was 6.2.
- A fit is centered on just the places that it counts, and no deeper zoom would do. It fails with
  `:does_not_fit` only when it has to.
- Sharpening finds the nearest sharp center, sends a tie right or down, and moves places and tiles
  together. A sharpened or fitted view lists no tile that only touches its screen.
- A whole move of a sharp view lands on the right pixel, and other moves keep their fractions.
