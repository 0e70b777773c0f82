// All of the world's randomness. It's a function of the seed and a position, and never a stream
// that chunks draw from in turn. It uses only integers, so that every machine agrees.
import splitmix
import ./geometry { Point }

pub type Seed = distinct u64

// Each use of randomness has its own layer, so that they don't resemble each other. Add new ones at
// the end, since a layer's position decides what every seed's world looks like.
pub type Layer = height | moisture | wells | houses | roughness

pub fn hash(seed: Seed, layer: Layer, x: Int, y: Int) -> u64 {
  hash_point(layer_key(seed, layer), x, y)
}

fn layer_key(seed: Seed, layer: Layer) -> u64 {
  splitmix.mix(splitmix.mix(u64(seed)) +% u64(Int(layer)) +% splitmix.increment)
}

fn hash_point(key: u64, x: Int, y: Int) -> u64 {
  splitmix.mix(splitmix.mix(key +% u64.wrap(x)) +% u64.wrap(y))
}

// The fixed-point 1.0.
const one = 4096

// Smooth noise around 0 and mostly within ±1500, whose largest bumps are `span` tiles apart. Each
// further octave adds bumps of half the span and half the height.
pub fn fractal(seed: Seed, layer: Layer, point: Point, span: Int, octaves: Int) -> Int {
  var key = layer_key(seed, layer), total = 0
  for octave in 0..octaves {
    // Every octave is 0 at the corners of its cells, so those mustn't line up.
    shifted = Point { x: point.x + 13 * octave, y: point.y + 29 * octave }
    total += gradient_noise(splitmix.next(edit key), shifted, span >> octave) >> octave
  }

  total
}

// Perlin's noise, on square cells that are `span` tiles wide.
fn gradient_noise(key: u64, point: Point, span: Int) -> Int {
  (x, y) = (point.x.floor_div(span), point.y.floor_div(span))
  (dx, dy) = (point.x.floor_mod(span) * one / span, point.y.floor_mod(span) * one / span)
  north = blend(slope(key, x, y, dx, dy), slope(key, x + 1, y, dx - one, dy), dx)
  south =
    blend(slope(key, x, y + 1, dx, dy - one), slope(key, x + 1, y + 1, dx - one, dy - one), dx)
  blend(north, south, dy)
}

// The height, at the offset `dx` `dy`, of a randomly tilted plane through a cell's corner.
fn slope(key: u64, x: Int, y: Int, dx: Int, dy: Int) -> Int {
  bits = hash_point(key, x, y)
  (Int(i8.wrap(bits)) * dx + Int(i8.wrap(bits >> 8)) * dy) / 128
}

fn blend(from: Int, to: Int, fraction: Int) -> Int {
  eased = fraction * fraction * (3 * one - 2 * fraction) / (one * one)
  from + (to - from) * eased / one
}

test "noise has no cliffs, even between cells or across zero" (seed: Seed, x: i16, y: i16) {
  here = fractal(seed, :height, Point { x, y }, 128, 4)
  for next in [Point { x: Int(x) + 1, y }, Point { x, y: Int(y) + 1 }] {
    expect (fractal(seed, :height, next, 128, 4) - here).abs() < 400
  }
}

test "the seed, the layer and each coordinate all change a hash" {
  hashes = [
    hash(Seed(1), :height, 2, 3),
    hash(Seed(2), :height, 2, 3),
    hash(Seed(1), :moisture, 2, 3),
    hash(Seed(1), :height, 3, 2),
    hash(Seed(1), :height, 2, 4),
  ]

  expect Set.of(hashes).size == 5
}
