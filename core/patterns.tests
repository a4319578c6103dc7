test "a pattern becomes pieces and gaps in ticks" {
  rhythm = rhythm_of(Pattern { ..Pattern.dotted(0.1, 4.0), max_scale: 1.1 })
  expect rhythm.repeat
    == [Slot { kind: :rigid, length: 200_000 }, Slot { kind: :gap, length: 8_000_000 }]

  expect rhythm.limits == Limits { min_scale: 750_000, max_scale: 1_100_000 }
}

test "every motif can be split into equal halves" {
  expect Motif.ornament("leaf", 0.0000015).slot().length % 2 == 0
}

test "a dot or a gap may have no length, but not both" {
  expect rhythm_of(Pattern.dotted(0.0, 4.0)) succeeds
  expect rhythm_of(Pattern.dotted(4.0, 0.0)) succeeds
  expect rhythm_of(Pattern.dotted(0.0, 0.0)) fails :bad_repeat
  expect rhythm_of(Pattern.dotted(1e-9, 1e-9)) fails :bad_repeat
  expect rhythm_of(Pattern { repeat: [] }) fails :bad_repeat
}

test "a length that's out of range is refused, with its motif's name" {
  bad = each(-1.0, 2e9, F64.nan(), F64.infinity())
  expect rhythm_of(Pattern.dashed(bad, 1.0)) fails :bad_length("dash")
  expect rhythm_of(Pattern.dotted(1.0, bad)) fails :bad_gap("dot")

  pattern = Pattern { ..Pattern.dashed(6.0, 4.0), junction: Motif.ornament("knot", bad) }
  expect rhythm_of(pattern) fails :bad_length("knot")
  expect rhythm_of(Pattern.dashed(1e9, 1e9)) fails :bad_repeat
}

test "the limits have to allow the pattern's own size" {
  (min_scale, max_scale) = each((1.1, 1.2), (0.5, 0.9), (-0.1, 1.0), (F64.nan(), 1.0), (1.0, 2e9))
  expect rhythm_of(Pattern { ..Pattern.dashed(6.0, 4.0), min_scale, max_scale }) fails :bad_limits
}
