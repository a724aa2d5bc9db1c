test "every plan has sand to spare" {
  city = each(City.all)
  expect city.sites().sum(site => site.building.grains) + 1000 < city.sand
}

test "no plan has a building twice" {
  sites = each(City.all).sites()
  expect sites.all(one => sites.count(other => other.building == one.building) == 1)
}

test "there's room for sand to pass between any two buildings, and inside the rim" {
  sites = each(City.all).sites()
  for one in sites {
    for at in one.footprint.outline(margin: 0.05) {
      expect at.length() < 1.0
      expect not sites.any(other => other.footprint.contains(at))
    }
  }
}
