import ./float16 { Float }
import ./plain

test "a miss's side holds for every guess with the same sign" (seed: u64, position: u16) {
  set_time_limit(120s)
  (trick, magic) = plain.any_trick_and_magic(seed, each(Float.all))
  input = plain.normal_at(trick.float, position)
  suspect = Suspect.new(trick, input)
  miss = suspect.miss(trick, magic)
  guess = trick.guess(magic, input)
  (low, high) = match miss.side {
    :too_small => (guess & sign_bit, guess)
    :too_large => (guess, guess | ~sign_bit)
    :unclear => return
  }

  for other in low..=high {
    expect suspect.miss(trick, (magic -% guess) +% other).error >= min(miss.error, 1.0)
  }
}

test "a constant outside both windows has an error of 100% or more" (seed: u64) {
  set_time_limit(120s)
  (trick, wild) = plain.any_trick_and_magic(seed, each(Float.all))
  survivors = Survivors.new(trick)
  for window in [survivors.positive, survivors.negative] {
    for magic in [wild, u16.wrap(window.low - 1), u16.wrap(window.high + 1)] {
      if survivors.first_from(magic) != Int(magic) { expect plain.score(trick, magic).error >= 1.0 }
    }
  }
}

test "dropping a constant narrows its own window, and leaves the other" {
  var survivors = Survivors.new(Trick { root: 2, is_refined: true })
  survivors.drop(0x5000, :too_small)
  survivors.drop(0x6000, :too_large)
  survivors.drop(0x5800, :unclear)
  survivors.drop(0xe000, :too_large)
  expect survivors.first_from(0) == 0x5001 and survivors.first_from(0x5800) == 0x5800
  expect survivors.first_from(0x5fff) == 0x5fff and survivors.first_from(0x6000) == 0xbbff
  expect survivors.first_from(0xdfff) == 0xdfff and survivors.first_from(0xe000) is none
}
