type Small = Int where -4 <= it <= 4
type Reach = Int where 0 <= it <= 4

fn position_at(place: (Small, Small, Small)) -> Position {
  Position { x: geometry.Length(place.0), y: geometry.Length(place.1), z: geometry.Length(place.2) }
}

test "the index finds what a plain search finds" (
  places: List<(Small, Small, Small)>,
  place: (Small, Small, Small),
  reach: Reach,
) {
  var samples = List<Sample>()
  for frame, each in places { samples.push(Sample { frame, position: position_at(each) }) }
  (position, tolerance) = (position_at(place), geometry.Length(reach))

  reference = Reference(Track(samples), tolerance)
  found = reference.near(position).sorted_by(sample => sample.frame)
  expect found == samples.filter(sample => sample.position.is_within(position, tolerance))
  expect reference.search_cost(position) >= found.size
}
