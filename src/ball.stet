// Draws a disco ball in text.
//
// The ball is a unit sphere at the origin, with x to the right, y up and z toward the viewer. A
// lamp's light falls off as the reciprocal root of the squared distance from it, so a root of 1
// gives the inverse-square law. The caller supplies that root.
import math { pi }
import ./float16 { Float }

part lemmas/ball

pub const width = 39
pub const height = 20

// A character is about twice as tall as it's wide.
const columns_per_radius = 16.0
const rows_per_radius = 8.0

// The chain takes the rows above the ball.
const chain_rows = 2
const rows_per_band = 2
const band_count = 8
const tiles_at_equator = 8.0

const center_column = width / 2
const center_row = chain_rows + band_count * rows_per_band / 2

// From dark to bright.
const tile_shades = ".:-=+*#%@"
const spot_shades = "  .+*"

// The share of the wall that catches a tile's reflection.
const spot_density = 0.13

// For light that came out infinite, negative or NaN.
const nonsense = '?'

data Vector { x: F64, y: F64, z: F64 }

const lamp = Vector { x: -1.1, y: 1.2, z: 1.9 }

// At this squared distance the lamp's light has a strength of 1, whatever the root.
const unit_distance_squared = 4.0

// Bands count from the top, and a band's tiles from its left edge.
data Tile { band: Int, position: Int }

// What a tile does with the lamp's light. The light falls off by the root of `distance`, which is
// kept in 64 bits so that it's rounded just once, straight to the chosen float.
data Mirror { distance: F64, reflected: Reflectance }

// Scaling a light by this can't round it to zero, or make it infinite.
type Reflectance = F64 where 0.1 <= it <= 2.0

// The geometry is the same on every run, so it's worked out at build time. Each cell of the picture
// is an index into a palette, which has these two symbols, and then each tile's shade and its
// spot's.
const fixed_symbols = " |"
const tiles = list_tiles()
const mirrors = tiles.map(tile => tile.mirror())
const cells = List.filled_by(width * height, at => u8(palette_index(at % width, at / width)))

// A ball in some light.
pub type Ball { palette: [u8; 256] }

// Every tile, and its spot, has the shade that this root gives for its distance from the lamp.
pub spec fn Ball.is_lit_by(self, float: Float, reciprocal_root: fn(u16) -> u16) -> Bool {
  every at in 0..mirrors.size {
    brightness =
      mirrors[at].reflected * float.decode(reciprocal_root(float.encode(mirrors[at].distance)))
    @palette[fixed_symbols.size + 2 * at] == shade(brightness, tile_shades)
      and @palette[fixed_symbols.size + 2 * at + 1] == shade(brightness, spot_shades)
  }
}

// Both symbols are `?` if the light is infinite, NaN or negative, and otherwise neither is.
spec fn shows_light_honestly(tile: u8, spot: u8, light: F64) -> Bool {
  is_bad = light == F64.infinity() or light.is_nan() or light < 0.0
  (tile == '?') == is_bad and (spot == '?') == is_bad
}

// `reciprocal_root` takes and returns the float's bits.
pub fn Ball.new(float: Float, reciprocal_root: fn(u16) -> u16) -> Ball {
  claim result.is_lit_by(float, reciprocal_root)

  // Bad light never passes for a shade, and it spoils only the tile that it falls on.
  claim every at in 0..mirrors.size {
    shows_light_honestly(
      result.palette[fixed_symbols.size + 2 * at],
      result.palette[fixed_symbols.size + 2 * at + 1],
      float.decode(reciprocal_root(float.encode(mirrors[at].distance))),
    )
  } by {
    shades_are_honest(
      float,
      mirrors[at].reflected,
      reciprocal_root(float.encode(mirrors[at].distance)),
    )
  }

  var palette = [u8(0); 256]
  palette[..fixed_symbols.size].copy_from(fixed_symbols)
  for at, mirror in mirrors {
    brightness = mirror.reflected * float.decode(reciprocal_root(float.encode(mirror.distance)))
    palette[fixed_symbols.size + 2 * at] = shade(brightness, tile_shades)
    palette[fixed_symbols.size + 2 * at + 1] = shade(brightness, spot_shades)
  }

  Ball { palette }
}

pub spec fn Ball.row(self, row: Int) -> [u8] {
  require 0 <= row < height
  claim result.size == width

  cells[row * width..][..width].map(index => @palette[index])
}

pub fn Ball.draw_row(self, row: Int, edit line: [u8]) {
  require 0 <= row < height, line.size == width
  claim line == @row(row)

  for column, index in cells[row * width..][..width] { line[column] = @palette[index] }
}

fn list_tiles() -> List<Tile> {
  var found = List<Tile>()
  for at in 0..width * height {
    if tile_at(at % width, at / width) is some(tile) { found.push_unique(tile) }
  }

  found
}

fn palette_index(column: Int, row: Int) -> Int {
  (blank, chain) = (0, 1)
  if tile_at(column, row) is some(tile) {
    is_seam = tile_at(column - 1, row) is some(neighbor) and neighbor != tile
    if is_seam { blank } else { tile.shade_index() }
  } else if row < chain_rows and column == center_column {
    chain
  } else if tile_reflected_at(column, row) is some(tile) {
    tile.shade_index() + 1
  } else {
    blank
  }
}

fn Tile.shade_index(self) -> Int {
  fixed_symbols.size + 2 * (tiles.find(self) else panic("every tile is listed"))
}

// A spot on the wall comes from the tile that's halfway to it from the ball's center. Spots keep
// clear of the ball's sides, where they would blur its outline.
fn tile_reflected_at(column: Int, row: Int) -> Tile? {
  if noise(row, column) >= spot_density { return none }
  if [-2, 2].any(step => tile_at(column + step, row) is not none) { return none }
  tile_at((column + center_column) / 2, (row + center_row) / 2)
}

fn tile_at(column: Int, row: Int) -> Tile? {
  x = F64(column - center_column) / columns_per_radius
  y = 1.0 - (F64(row - chain_rows) + 0.5) / rows_per_radius
  if x * x + y * y >= 1.0 { return none }
  band = (row - chain_rows) / rows_per_band
  longitude = (x / (1.0 - y * y).sqrt()).acos()
  position = ((1.0 - longitude / pi) * tiles_in_band(band)).floor()
  Tile { band, position: position.to_int() else panic("the point is on the ball") }
}

fn band_height(band: Int) -> F64 { 1.0 - F64(2 * band + 1) / F64(band_count) }

fn band_radius(band: Int) -> F64 { (1.0 - band_height(band).powi(2)).sqrt() }

fn tiles_in_band(band: Int) -> F64 { (tiles_at_equator * band_radius(band)).round() }

// On a unit sphere, this is also the way that the tile faces.
fn Tile.center(self) -> Vector {
  longitude = (F64(@position) + 0.5) / tiles_in_band(@band) * pi
  radius = band_radius(@band)
  Vector { x: -radius * longitude.cos(), y: band_height(@band), z: radius * longitude.sin() }
}

fn Tile.mirror(self) -> Mirror {
  center = @center()
  to_lamp = Vector { x: lamp.x - center.x, y: lamp.y - center.y, z: lamp.z - center.z }
  distance_squared = to_lamp.dot(to_lamp)
  facing = max(center.dot(to_lamp) / distance_squared.sqrt(), 0.0)
  polish = noise(@band, @position).powi(2)  // No two mirrors are quite alike.
  reflected = 0.14 + 0.45 * facing + 0.65 * polish
  Mirror { distance: distance_squared / unit_distance_squared, reflected }
}

fn Vector.dot(self, other: Vector) -> F64 { @x * other.x + @y * other.y + @z * other.z }

// Returns a number from 0 to 1 that looks random, but is the same on every run.
fn noise(row: Int, column: Int) -> F64 {
  seed = u32(row * width + column + 1) *% 0x9e37_79b9
  F64(((seed ^ (seed >> 15)) *% 0x85eb_ca6b) >> 24) / 255.0
}

// A finite brightness of 1 or more is as bright as text can show.
fn shade(brightness: F64, shades: Str) -> Ascii {
  require shades.size > 0

  if not (brightness.is_finite() and brightness >= 0.0) { return nonsense }
  Ascii(shades[(brightness * F64(shades.size)).to_int_clamped(0, shades.size - 1)])
}
