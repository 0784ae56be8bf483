part of survivors

pub proof fn miss_rules_out_its_side(trick: Trick, magic: u16, input: u16, best: F64) {
  require trick.float.is_normal(input), true_error(trick, magic, input) > best

  spec side = side_of(trick, magic, input)
  claim every other: u16 {
    if dropping_is_sound(trick)
        and has_finite_guesses(trick, magic)
        and has_finite_guesses(trick, other)
        and side.has(other, magic) {
      is_ruled_out(trick, other, best)
    }
  } by {
    sides_hold(trick, magic, other, input)
  }
}

proof fn sides_hold(trick: Trick, magic: u16, other: u16, input: u16) {
  require dropping_is_sound(trick), trick.float.is_normal(input)
  require side_of(trick, magic, input).has(trick.guess(other, input), trick.guess(magic, input))
  claim true_error(trick, other, input) >= true_error(trick, magic, input)
    or true_error(trick, other, input) >= 1.0

  (near, far) = (trick.guess(magic, input), trick.guess(other, input))
  if trick.is_refined {
    unfold step_keeps_sides(trick)  // This case is the premise.
  } else if far > trick.float.last_normal() {
    wild_guess_is_wholly_wrong(trick, other, input)
  } else {
    float16.decoding_keeps_order(trick.float, min(near, far), max(near, far))
    error_grows_outward(
      trick.float.decode(near),
      trick.float.decode(far),
      accurate_root(trick.float.decode(input), trick.root),
    )
  }
}

proof fn wild_guess_is_wholly_wrong(trick: Trick, magic: u16, input: u16) {
  spec guess = trick.guess(magic, input)

  require dropping_is_sound(trick), trick.float.is_normal(input)
  require (guess & ~sign_bit) > trick.float.last_normal()
    or (guess >= sign_bit and not can_flip(trick))

  claim true_error(trick, magic, input) >= 1.0

  accurate = accurate_root(trick.float.decode(input), trick.root)
  if not trick.float.decode(guess).is_finite() {
    y = trick.float.decode(guess)
    step = unrounded_step(y, y.powi(trick.root), trick.float.decode(input), trick.root)

    // The Newton step can't make a number of NaN or infinity.
    step_keeps_nonsense(y, y.powi(trick.root), trick.float.decode(input), trick.root)
    prove not trick.float.decode(trick.float.encode(step)).is_finite()
    prove not trick.float.decode(trick.apply(magic, input)).is_finite()
  } else if trick.is_refined {
    unfold step_keeps_sides(trick)  // This case is the premise.
  } else {
    zero_is_wholly_wrong(0.0, accurate)
    error_grows_outward(0.0, trick.float.decode(guess), accurate)
  }
}

proof fn step_keeps_nonsense(y: F64, power: F64, x: F64, root: Root) {
  require not y.is_finite()
  claim not unrounded_step(y, power, x, root).is_finite()
}

proof fn outsider_is_ruled_out(trick: Trick, magic: u16) {
  require dropping_is_sound(trick)
  require not has_finite_guesses(trick, magic) or (magic >= sign_bit and not can_flip(trick))
  claim is_ruled_out(trick, magic, F64.infinity())

  unsigned = Int(magic & ~sign_bit)
  if trick.float.first_normal() / trick.root <= unsigned < trick.float.last_normal() / trick.root {
    // This input's guess has just wrapped around, to a NaN.
    input = (unsigned + 1) * trick.root
    wild_guess_is_wholly_wrong(trick, magic, u16(input))
  } else {
    wild_guess_is_wholly_wrong(trick, magic, trick.float.first_normal())
  }
}
