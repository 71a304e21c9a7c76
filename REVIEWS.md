# Reviews

## 2027-01-07, at "Describe sharp views in the README, and say what's proved of them"
**No bug found.**

### What I tried
All of it went through a separate program that imports the package.
- The seven cases of Sharp tiles, and both of README.md's examples. All match.
- 6,000 maps of all nine kinds, many with extreme or nearly degenerate settings, against 70-digit
  formulas, with places on the limits, the poles and the cut, and positions from 1e-320 to the largest
  float. The worst position was off by 0.09 micrometers, and the worst round trip by 0.05.
- 25,000 views, dragged, zoomed, sharpened and fitted, against exact fractions: zooms 0 to 30, sizes 1
  to 16,384, and centers on ties and on the square's edges. The worst pixel was off by 0.45 micrometers
  on the map, and the worst round trip through a pixel by 4.6.
- 29,000 rankings, each against up to 40 nearby or random rivals. None was beaten.
- Lists of 1,023 to 1.1 million places, mostly invalid or full of repeats, against the same places in a
  short list. The answers were identical. On 40 million places, a fit, a recommendation and a round trip
  each took at most 1.3 s.

### For the owner to decide
These are gaps that README.md, NOTES.md or a ticket already names. Maps are Web Mercator unless recommended.
1. **With the default margin of 0, a fit can lose a zoom level, or fail.** This is NOTES.md's open
   question. Berlin (52.52, 13.405) and Madrid (40.4168, -3.7038) are 389.3 pixels apart across at zoom 5,
   but fitting them to 390 by 600 gives zoom 4. That happened to 55 of 30,000 random pairs in Europe on
   375 by 667. (10, -140) and (10, 141) are 199.8 pixels apart at zoom 0, and fail with `:does_not_fit`
   on 200 by 200. In every such case that I checked, the places filled all but a pixel of the screen.
2. **A place that's on screen can have a negative pixel.** Sharpen the view of 375 by 600 at zoom 2 that's
   centered on (7337954.72, 0). The place (0, 0) is on screen at x = -2.8e-14. So is the first place, at
   -5.7e-14, when (0, -180) and (0, -134.47265625) are fitted to 260 by 600. That's within the micrometer
   allowed, but an app that rounds down to index an image gets -1. A sharp screen's edge can fall exactly
   on Greenwich or 180, where real data has places.
3. **Rounding can choose where a regular grid's map is cut.** Longitudes 0.1, 5.1 and so on to 355.1 are
   centered on 77.6, and the same grid from -179.9 on 117.6, not on Greenwich. NOTES.md allows that at
   5 degrees. It happens to wider ties too, which NOTES.md doesn't say: -179.9, -169.9 and so on to 170.1
   are centered on 115.1, where its rule of cutting across 180 would give -4.9. As floats, those gaps
   aren't quite equal. The stretch is the same either way.
4. **A ranking has no cones if the outermost latitudes mirror each other,** as with places at -60, 0 and
   60. The recommendation is still the best, but a caller who looks for a cone finds none. NOTES.md says
   so, while README.md's table promises "the best of each kind that can show them all".

## 2027-01-07, at "Say more plainly what's proved, and state the gap in the formulas once"
**No bug found.** This second review looked where the first didn't.

### What I tried
All of it went through separate programs that add the package as README.md says. One was also released.
- Other builds: 34,000 calls, many with odd numbers and settings, built with AVX-512, without it, for
  development, as JavaScript and as Wasm. All five printed the same answers. I couldn't try ARM.
- 200 layers converted at once, from tasks and from inside a parallel loop. The answers were those of
  one at a time.
- The stretch at 88,000 places on 4,200 maps, against 70-digit formulas. The worst was off by 4 parts in
  10^14. And 46,500 Web Mercator tiles, many on a tile's meridian, against OpenStreetMap's formula.
- 21,000 rankings, for which kinds they list, and with each cone against a separate search for the best
  of its kind. Each map was made again from its public settings, and had the stretch that was reported.
  The first review's gap 4 also happens when the latitudes only nearly mirror, as -45 and
  45.00000000000001 do, and then may drop just one of the cones.
- 3,000 lists shuffled, repeated and mixed with invalid places. No ranking or fit changed.
- 4,000 fits on recommended maps, each saved as text and made again. The places lay in their own tiles'
  images. 472 of them were dragged there and back 60 times, sharpening each time, and none drifted.
- Times for 4 million places that were all on a corner, on a pole, NaN or near 1e-310. The last were the
  slowest, at up to ten times the usual.

### For the owner to decide
None of these breaks a rule. Maps are Web Mercator unless recommended.
1. **Web Mercator's limit is outside when it's rounded up,** as in 85.05112878 or 85.051129. Fitting the
   corners (-85.051129, -180) and (85.051129, 180) to 800 by 600 fails with `:no_usable_place`. With
   London added, it shows only London, at zoom 18. With 85.0511 it shows the world.
2. **A longitude a hair past 180 is drawn on the west edge.** Fitting (-18, 177) and (-16, 180) to 800 by
   600 with a margin of 20 gives zoom 8, but with 180.00000000000003 it gives zoom 1. An outline that
   another program clipped at 180, and rounded so, would cross the whole map.
3. **A world grid that stops short of the poles gets a very narrow map.** The centers of the 1 degree
   cells, from -89.5 to 89.5, get the equirectangular map that's true at 84.64. It's 3,700 km wide and
   20,000 km tall, which does give the least worst stretch. From -90 to 90 they get the familiar one.
4. **Writing 180 or -180 can change a recommendation's center,** if the widest gaps tie and are over 5
   degrees. Longitudes -180, -170 and so on to 170 are centered on -5, and the same places from 0 to 350
   on 5, so their tile numbers differ. NOTES.md's rule for ties doesn't say which gap is "across 180"
   when a place is on it.
5. **Dragging a sharp view by whole pixels may not leave it exactly sharp.** Drag the view of Sharp tiles'
   case 1 by (7, 0), and its first tile is at x = -60.99999999999994. Of the drags from 1 to 100,
   12 left a fraction. Sharpening mends it, but an app that pans by arrow keys might not think to.
6. **A caller can't compare two views, or two projections, with `==`.** It doesn't compile, so an app that
   redraws only when its view has changed has to compare the fields.
