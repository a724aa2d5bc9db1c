test "every city has streets, which keep off its footprints and inside its rim" {
  city = each(City.all)
  expect lots_of(city).size > 50
  for corner in lots_of(city).flat_map(lot => lot.outline()) {
    expect corner.length() < 0.95
    expect not city.sites().any(site => site.footprint.contains(corner))
  }
}
