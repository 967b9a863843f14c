test "everyone is inside the rim, and nobody covers anyone else" {
  for id, place in places {
    expect place.x.hypot(place.y) < rim - 20.0
    for other in places[..id] { expect place.distance(other) > 42.0 }
  }
}
