fn sighting(time: Int, species: Str = "deer", camera: Str = "oak") -> Sighting {
  shot = Shot {
    photo: "{camera}-{species}-{time}",
    time,
    in_working_time: true,
    is_in_doubt: false,
    expert: none,
  }

  Sighting { camera, species, shot }
}

fn times(take sightings: List<Sighting>, quiet_gap: Int) -> List<List<Int>> {
  group(sightings, quiet_gap).map(visit => visit.shots.map(shot => shot.time))
}

expect times([], 10).is_empty()

test "ninety photographs of a lingering deer are one visit, though it outlasts the gap" {
  visits = group(List.filled_by(90, i => sighting(i * 60)), 1800)
  expect visits.map(visit => visit.shots.size) == [90]
}

test "a quiet of exactly the gap starts a new visit" {
  expect times([sighting(19), sighting(0), sighting(9)], 10) == [[0, 9], [19]]
}

test "another species or another camera neither joins a visit nor breaks one" {
  expect times([sighting(0), sighting(1, "fox"), sighting(2), sighting(3, camera: "ford")], 10)
    == [[3], [0, 2], [1]]
  expect times([sighting(0), sighting(6, "fox"), sighting(12)], 10) == [[0], [12], [6]]
}
