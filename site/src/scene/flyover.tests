import ./camera { Camera }

test "the flight shows each landmark while it names it, and clears the rooftops" {
  city = each(City.all)
  flight = Flyover(city, each(seated, camera.overhead))
  var shown = Set<Building>(), seconds = 0.0
  while seconds < flight.seconds() {
    lens = Camera(flight.pose_at(seconds), point(1000.0, 800.0))
    expect lens.eye.z > 0.42
    for site in city.sites() {
      pixel = lens.pixel_of(lifted(site.footprint.center, 0.09))
      is_centered = (pixel - point(500.0, 400.0)).length() < 30.0
      if is_centered and flight.passing(seconds) == site.building { shown.add(site.building) }
    }

    seconds += 0.1
  }

  expect shown.size == city.sites().size
}
