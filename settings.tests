test "the defaults stay as they are, since a lab that relies on one never names it" {
  expect default_settings() == Settings {
    shifts_degrees: [0.0, 90.0, 180.0, 270.0],
    nm_per_cycle: 316.4,
    min_contrast: 0.1,
    min_amplitude: 5.0,
    max_misfit: 0.25,
    max_step: 0.4,
    top_count: 65_535,
    min_width: 1,
  }
}
