import ./float16 { decode, encode, first_normal, last_normal }
import ./trick { Root, accurate_root }

// Draws the ball with the accurate root, scaled by a factor.
fn scaled_ball(root: Root, factor: F64) -> List<Text> {
  draw(input => encode(factor * accurate_root(decode(input), root)))
}

// Returns the shade of each character of the ball's tiles, from 0 for the darkest.
fn tile_levels(picture: [Text]) -> List<Int> {
  var levels = List<Int>()
  for row, line in picture {
    for column, symbol in line.bytes {
      if tile_at(column, row) is none { continue }
      if tile_shades.find(symbol) is some(level) { levels.push(level) }
    }
  }

  levels
}

test "the picture has its stated size, whatever the root returns" (answer: u16) {
  picture = draw(_ => answer)
  expect picture.size == height and picture.all(line => line.size == width)
}

test "the lighting only asks for roots of positive normals, which the search has measured" {
  _ = draw(input => {
    expect first_normal <= input <= last_normal
    input
  })
}

test "an accurate root lights the ball from the darkest shade to the brightest" {
  levels = tile_levels(scaled_ball(each(1, 2), 1.0))
  expect levels.has(0) and levels.has(tile_shades.size - 1)
}

test "a root that's too small dims most tiles, and brightens none" {
  root = each(1, 2, 3, 1000)
  accurate = tile_levels(scaled_ball(root, 1.0))
  dim = tile_levels(scaled_ball(root, 0.5))
  expect dim.size == accurate.size and dim.size.all_below(i => dim[i] <= accurate[i])
  expect List.filled_by(dim.size, i => dim[i] < accurate[i]).count(it => it) > dim.size / 2
}

test "light that's negative or NaN shows as nonsense, and not as a shade" {
  picture = scaled_ball(2, each(-1.0, F64.nan()))
  expect tile_levels(picture).is_empty() and picture[center_row].has(nonsense)
}
