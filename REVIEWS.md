# Reviews

## 2027-01-07, at "Describe sharp views in the README, and say what's proved of them"
**No bug found.**

### What I tried
All of it went through a separate program that imports the package.
- The seven cases of Sharp tiles, and both of README.md's examples. All match.
- 6,000 maps of all nine kinds, many with extreme or nearly degenerate settings, against 70-digit
  formulas, with places on the limits, the poles and the cut, and positions from 1e-320 to the largest
  float. The worst position was off by 0.09 micrometers, and the worst round trip by 0.05.
- 25,000 views, dragged, zoomed, sharpened and fitted, against exact fractions: zooms 0 to 30, sizes 1
  to 16,384, and centers on ties and on the square's edges. The worst pixel was off by 0.45 micrometers
  on the map, and the worst round trip through a pixel by 4.6.
- 29,000 rankings, each against up to 40 nearby or random rivals. None was beaten.
- Lists of 1,023 to 1.1 million places, mostly invalid or full of repeats, against the same places in a
  short list. The answers were identical. On 40 million places, a fit, a recommendation and a round trip
  each took at most 1.3 s.

### For the owner to decide
These are gaps that README.md, NOTES.md or a ticket already names. Maps are Web Mercator unless recommended.
1. **With the default margin of 0, a fit can lose a zoom level, or fail.** This is NOTES.md's open
   question. Berlin (52.52, 13.405) and Madrid (40.4168, -3.7038) are 389.3 pixels apart across at zoom 5,
   but fitting them to 390 by 600 gives zoom 4. That happened to 55 of 30,000 random pairs in Europe on
   375 by 667. (10, -140) and (10, 141) are 199.8 pixels apart at zoom 0, and fail with `:does_not_fit`
   on 200 by 200. In every such case that I checked, the places filled all but a pixel of the screen.
2. **A place that's on screen can have a negative pixel.** Sharpen the view of 375 by 600 at zoom 2 that's
   centered on (7337954.72, 0). The place (0, 0) is on screen at x = -2.8e-14. So is the first place, at
   -5.7e-14, when (0, -180) and (0, -134.47265625) are fitted to 260 by 600. That's within the micrometer
   allowed, but an app that rounds down to index an image gets -1. A sharp screen's edge can fall exactly
   on Greenwich or 180, where real data has places.
3. **Rounding can choose where a regular grid's map is cut.** Longitudes 0.1, 5.1 and so on to 355.1 are
   centered on 77.6, and the same grid from -179.9 on 117.6, not on Greenwich. NOTES.md allows that at
   5 degrees. It happens to wider ties too, which NOTES.md doesn't say: -179.9, -169.9 and so on to 170.1
   are centered on 115.1, where its rule of cutting across 180 would give -4.9. As floats, those gaps
   aren't quite equal. The stretch is the same either way.
4. **A ranking has no cones if the outermost latitudes mirror each other,** as with places at -60, 0 and
   60. The recommendation is still the best, but a caller who looks for a cone finds none. NOTES.md says
   so, while README.md's table promises "the best of each kind that can show them all".
