test "slow frames lower the resolution as far as a limit, and quick ones restore it" {
  var resolution = Resolution()
  for (milliseconds, density) in [(33.3, 2.0), (80.0, 1.2), (16.7, 2.0)] {
    for _ in 0..200 { resolution.record_frame(milliseconds) }
    expect resolution.density(400_000.0, 2.0).is_near(density, 1e-9)
  }
}
