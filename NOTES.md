# Notes

## Rules that must always hold
1. My results line up with my list: item i of every result is about point i, whatever the other
   points are. An `_into` call gives the same results, whatever my lists held before.
2. A point is flagged exactly when it isn't a real point or is outside the usable area, and a
   flagged point never gets numbers that I could mistake for an answer.
3. A place lands where the textbook formula puts it, and the stretch that I'm told is the stretch
   that the map really has there. A position is never moved by more than rounding to fit the map.
4. Converting a usable place to the map and back moves it by no more than a micrometer, which is the
   spec's "stated distance". By way of its pixel, on screen or off, it comes back as usable, within
   ten micrometers.
5. Every usable place is in exactly one tile at each zoom level, and zooming in never takes it out of
   the tile that it was in.
6. The recommended projection can show all of my places, and no other on offer stretches them less.
   That goes by the worst stretch at any of them: the largest factor by which a short line there is
   made longer or shorter.
7. The zoom 0 tile is the smallest square around (0, 0) that holds the usable area, to a micrometer,
   so the tiles that I store by number stay the right ones.
8. A layer with no gap wider than 5.0001 degrees between its valid places' longitudes is centered on
   Greenwich, whatever its order or length, and whether its longitudes run from -180 or from 0.
9. If a place is on screen, its tile at that zoom is among the view's tiles, however the numbers
   round. Its pixel, rounded down, is in my image, unless it's on the square's right or bottom edge.
10. A fitted view has every usable place on screen, however the numbers round. It never loses one to
    sharpening, even if that costs a zoom level or the fit.
11. A sharpened or fitted view is sharp: every tile has its corner on exactly a whole pixel, and
    sharpening it again changes nothing. Dragging it by whole pixels leaves it sharp, unless it stops
    at the square's edge.
12. Sharpening moves places and tiles together, by at most half a pixel each way, to a micrometer.

## Other rules
### Projections and tiles
- A standard parallel has to be in the usable area, and only a polar map's can be beyond ±85.0511.
- The equator crosses the central meridian at (0, 0), except on a polar map, which has its pole there.
- A place on a map's cut may be drawn on either edge, according to how its longitude is written, so
  that outlines don't jump. Each way of writing it is a point of its own, with one tile: on a map
  centered on Greenwich, 180 is on the east edge and -180 on the west. On any other map, both edges
  convert back to the same longitude, so a position on one edge, or within rounding of it, may be
  drawn on the other when it's projected again.
- Some tiles hold none of the usable area, and a position in one still gets its number.
- Web Mercator's square is exactly EPSG:3857's, so another program's position on its edge has a tile.
  One that's beyond a square by however little has none, even if it converts back to a place.
- A position on the line between two tiles belongs to the one on the right, or the one below.

### Recommendations
- A cone has more freedom than a cylinder or a polar map, so it's nearly always recommended, unless the
  places are balanced about the equator or go beyond its usable area. A tie goes to the cylinder, then
  the polar map, then the cone.
- The cut along the map's edge doesn't count as stretch.
- A list with both poles, or a pole and a place over 60 degrees past the equator, gets the plain
  equirectangular map, and its worst stretch is infinite.

### Views
- Whether a place is on screen goes by its position, as its tile does, and not by its pixel. So one
  that's off screen by less than a micrometer may have a pixel in the image.
- A pixel that's so far off that its position overflows a float is outside.
- A center that isn't finite is a bad center.
- A view can be zoomed about a pixel that's off screen, and centered where the square has no map.
- A view that has exactly a sharpened view's settings is just as sharp, however it was made. So I can
  save one and make it again with `View.new`.
- If sharpening a fit would push a place off screen, it takes the other side of a tie if that shows every
  place, before it gives up a zoom level.
- If a sharp view's whole move stops at the square's edge in one direction, it stays sharp in the other.
