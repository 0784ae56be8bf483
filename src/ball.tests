import random
import ./plain
import ./trick { Root, accurate_root }

// Returns `height` rows of `width` characters.
fn draw(float: Float, reciprocal_root: fn(u16) -> u16) -> List<Text> {
  plain.rows(Ball.new(float, reciprocal_root))
}

// Draws the ball with the accurate root, scaled by a factor.
fn scaled_ball(float: Float, root: Root, factor: F64) -> List<Text> {
  draw(float, input => float.encode(factor * accurate_root(float.decode(input), root)))
}

// Returns the shade of each character of the ball's tiles, from 0 for the darkest.
fn tile_levels(picture: [Text]) -> List<Int> {
  var levels = List<Int>()
  for row, line in picture {
    for column, symbol in line.bytes {
      if tile_at(column, row) is none { continue }
      if tile_shades.find(symbol) is some(level) { levels.push(level) }
    }
  }

  levels
}

test "the picture has its stated size, whatever the root returns" (answer: u16) {
  picture = draw(each(Float.all), _ => answer)
  expect picture.size == height and picture.all(line => line.size == width)
}

test "the lighting only asks for roots of positive normals, which the search has measured" {
  float = each(Float.all)
  _ = draw(float, input => {
    expect float.is_normal(input)
    input
  })
}

test "an accurate root lights the ball from the darkest shade to the brightest" {
  levels = tile_levels(scaled_ball(each(Float.all), each(1, 2), 1.0))
  expect levels.has(0) and levels.has(tile_shades.size - 1)
}

test "a root that's too small dims most tiles, and brightens none" {
  (float, root) = (each(Float.all), each(1, 2, 3, 1000))
  accurate = tile_levels(scaled_ball(float, root, 1.0))
  dim = tile_levels(scaled_ball(float, root, 0.5))
  expect dim.size == accurate.size and dim.size.all_below(i => dim[i] <= accurate[i])
  expect List.filled_by(dim.size, i => dim[i] < accurate[i]).count(it => it) > dim.size / 2
}

test "light that's infinite, negative or NaN shows as nonsense, and not as a shade" {
  picture = scaled_ball(each(Float.all), 2, each(F64.infinity(), -F64.infinity(), -1.0, F64.nan()))
  expect tile_levels(picture).is_empty() and picture[center_row].has(nonsense)
}

test "the brightest finite light has the brightest shades" {
  float = each(Float.all)
  expect draw(float, _ => float.last_normal()).join("").bytes.all(symbol => " |@*".has(symbol))
}

// Works out each cell from the geometry, with no tables.
fn plain_draw(float: Float, reciprocal_root: fn(u16) -> u16) -> List<Text> {
  List.filled_by(height, row => {
    var line = ""
    for column in 0..width { line.push(plain_cell(float, column, row, reciprocal_root)) }
    line
  })
}

fn plain_cell(float: Float, column: Int, row: Int, reciprocal_root: fn(u16) -> u16) -> Ascii {
  if tile_at(column, row) is some(tile) {
    is_seam = tile_at(column - 1, row) is some(neighbor) and neighbor != tile
    if is_seam { ' ' } else { tile.plain_shade(float, reciprocal_root, tile_shades) }
  } else if row < chain_rows and column == center_column {
    '|'
  } else if tile_reflected_at(column, row) is some(tile) {
    tile.plain_shade(float, reciprocal_root, spot_shades)
  } else {
    ' '
  }
}

// Each shade has an equal share of the brightness from 0 to 1, and the last has all above that too.
fn Tile.plain_shade(self, float: Float, reciprocal_root: fn(u16) -> u16, shades: Str) -> Ascii {
  light = float.decode(reciprocal_root(float.encode(@mirror().distance)))
  if light == F64.infinity() or light.is_nan() or light < 0.0 { return '?' }
  brightness = @mirror().reflected * light
  var level = 0
  while level < shades.size - 1 and brightness * F64(shades.size) >= F64(level + 1) { level += 1 }
  Ascii(shades[level])
}

test "the picture matches the plain version's, for any root and constant" (seed: u64) {
  float = each(Float.all)
  (trick, magic) = plain.any_trick_and_magic(seed, float)
  expect draw(float, input => trick.apply(magic, input))
    == plain_draw(float, input => trick.apply(magic, input))
}

// Zero, the faintest, an ordinary one, the brightest, infinity and the two NaNs at the ends.
fn magnitudes_of(float: Float) -> List<u16> {
  brightest = float.last_normal()
  [0, 1, float.encode(1.0), brightest, brightest + 1, brightest + 2, 0x7fff]
}

test "the picture matches the plain version's, when each tile has its own kind of light" (
  seed: u64,
) {
  float = each(Float.all)
  magnitudes = magnitudes_of(float)
  var rng = random.new(seed), lights = Map<u16, u16>()
  for mirror in mirrors {
    sign = if rng.below(4) == 0 { float16.sign_bit } else { 0 }
    lights[float.encode(mirror.distance)] = sign | magnitudes[rng.below(magnitudes.size)]
  }

  expect draw(float, input => lights[input]) == plain_draw(float, input => lights[input])
}
