// Times a mapping app's heavy but ordinary use of the package. The argument is how many rounds to
// run. With `digest` in its place, it prints a hash of every answer, to compare two builds by.
import io
import mapcoords { Flag, Preserves, Projection }
import random
import ./layers { Layer }

table Call {
  recommend
  project
  stretch
  tiles
  unproject
  redraw
}

// The time spent in each kind of call, and a hash of every `step`th answer.
type Meter { step: Int, seconds: [F64; 6] = [0.0; 6], digest: u64 = 0 }

fn Meter.time<R: Owned>(edit self, call: Call, work: fn() -> R) -> R {
  start = Clock.monotonic()
  answer = work()
  @seconds[Int(call)] += (Clock.monotonic() - start).float_seconds()
  answer
}

fn Meter.mix(edit self, bits: u64) {
  @digest = (@digest.rotate_left(5) ^ bits) *% 0x9e37_79b9_7f4a_7c15
}

fn Meter.look_at(edit self, first: [F64], second: [F64], flags: [Flag]) {
  for i in 0..flags.size by @step {
    @mix(first[i].bits())
    @mix(second[i].bits() +% u64(Int(flags[i])))
  }
}

fn show(layer: Layer, edit meter: Meter) {
  best = meter.time(:recommend, () => mapcoords.recommend(layer.latitudes, layer.longitudes))
    else panic("a layer has valid places")
  meter.mix(best.worst_stretch.bits())
  for map in [Projection.web_mercator(), best.projection] {
    positions = meter.time(:project, () => map.project(layer.latitudes, layer.longitudes))
    meter.look_at(positions.xs, positions.ys, positions.flags)

    stretches = meter.time(:stretch, () => map.stretch(layer.latitudes, layer.longitudes))
    meter.look_at(stretches.north_south, stretches.east_west, stretches.flags)

    for zoom in [6, 12, 18] {
      tiles = meter.time(:tiles, () => map.tiles_at(positions.xs, positions.ys, zoom))
      for i in 0..tiles.columns.size by meter.step {
        meter.mix((u64(tiles.columns[i]) << 32) | u64(tiles.rows[i]))
      }
    }

    places = meter.time(:unproject, () => map.unproject(positions.xs, positions.ys))
    meter.look_at(places.latitudes, places.longitudes, places.flags)
  }
}

fn nine_kinds() -> List<Projection> {
  Preserves.all.flat_map(preserves => [
    Projection.cylindrical(preserves),
    Projection.conic(preserves, 30.0, 50.0),
    Projection.polar(preserves, :north),
  ])
}

fn main() -> u8 {
  is_digest = Env.args().first() is some(word) and word == "digest"
  rounds = if is_digest { 1 } else { (Env.args().first()?.to_int()) else 5 }
  if rounds < 1 { return 2 }

  var rng = random.new(1)
  world = layers.worldwide(edit rng, 20_000_000)
  regions = layers.regional(edit rng, 1_000_000)
  tracks = List.filled_by(2000, _ => layers.track(edit rng))

  count = world.latitudes.size
  var xs = List.filled(count, 0.0), ys = List.filled(count, 0.0)
  var flags = List.filled(count, Flag.usable)
  var meters = [Meter { step: if is_digest { 1 } else { 100_003 } }; 3]
  start = Clock.monotonic()
  for _ in 0..rounds {
    show(world, edit meters[0])
    for region in regions { show(region, edit meters[1]) }
    for track in tracks { show(track, edit meters[2]) }
    for map in nine_kinds() {
      meters[0].time(
        :redraw,
        () => map.project_into(world.latitudes, world.longitudes, edit xs, edit ys, edit flags),
      )
      meters[0].look_at(xs, ys, flags)
    }
  }

  in_ms = (Clock.monotonic() - start).float_seconds() * 1000.0 / F64(rounds)
  io.print_error("{in_ms.to_fixed(0)} ms a round, of which:")
  io.print_error("       " + Call.all.map(call => call.name.pad_start(10)).join(""))
  for i, name in ["world  ", "regions", "tracks "] {
    times =
      meters[i].seconds.map(seconds => (seconds * 1000.0 / F64(rounds)).to_fixed(1).pad_start(10))
    io.print_error(name + times.join(""))
  }

  Console.print(meters.map(meter => meter.digest.hex(16)).join(" "))
  0
}
