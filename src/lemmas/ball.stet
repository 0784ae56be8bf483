part of ball

proof fn shades_are_honest(float: Float, reflected: Reflectance, bits: u16) {
  spec light = float.decode(bits)
  spec brightness = reflected * light
  claim shows_light_honestly(shade(brightness, tile_shades), shade(brightness, spot_shades), light)

  // Even the faintest negative light is too strong to be scaled to zero.
  prove if light < 0.0 { light <= -1e-41 } by bits
  prove (brightness < 0.0) == (light < 0.0)
  prove brightness.is_finite() == light.is_finite()
}
