// The photographs on which an expert and the volunteers differ.

part of camtrap

// A photograph whose ruling leaves out a present species, or differs from what its votes alone
// would settle, with its true time.
pub data Overruled {
  photo: Text,
  camera: Text,
  time: Int,
  // The time is a guess.
  is_in_doubt: Bool,
  expert: Text,
  // The expert's species and the volunteers', in order of name. Blank is an empty list.
  ruled: List<Text>,
  present: List<Text>,
}

spec fn Register.is_overruled(self, photo: Str, agreement: Agreement) -> Bool {
  votes = @counted_votes(photo)
  @photos.has(photo) and @rulings.get(photo) is some(ruling) and any name: Text {
    ruling.species.counted(@aliases).names.has(name) != is_present(votes, name, agreement)
      and (is_present(votes, name, agreement) or tags.settle(votes, agreement))
  }
}

spec fn Register.is_true_of_ruling(self, entry: Overruled, agreement: Agreement) -> Bool {
  opaque
  @was_taken(entry.photo, entry.camera, entry.time, entry.is_in_doubt)
    and @rulings.get(entry.photo) is some(ruling)
    and entry.expert == ruling.expert
    and entry.ruled == ruling.species.counted(@aliases).names
    and tags.are_present(entry.present, @counted_votes(entry.photo), agreement)
}

// Returns the photographs on which an expert and the volunteers differ, in order of camera, time
// and id.
export fn Register.overruled(self, agreement: Agreement) -> List<Overruled> fails Problem {
  claim never panics
  claim succeeds == agreement.is_valid()
  claim if succeeds {
    every id: Text {
      result.count(each => each.photo == id) == Int(@is_overruled(id, agreement))
    }
  }

  claim if succeeds {
    every each in result { @is_true_of_ruling(each, agreement) }
  }

  if not agreement.is_valid() { fail :invalid_agreement }

  var overruled = List<Overruled>()
  for id, ruling in @rulings {
    invariant every other: Text {
      overruled.count(each => each.photo == other)
        == Int(not _rest.has(other) and @is_overruled(other, agreement))
    }

    invariant every each in overruled { @is_true_of_ruling(each, agreement) }

    photo = @photos.get(id) else continue
    verdict = @verdict(id, agreement)
    ruled = ruling.species.counted(@aliases)
    if not verdict.contradicts(ruled) { continue }
    Timing { time, is_in_doubt } = @timing(photo)
    overruled.push(Overruled {
      photo: id,
      camera: photo.camera,
      time,
      is_in_doubt,
      expert: ruling.expert,
      ruled: ruled.names,
      present: verdict.present,
    })
  }

  overruled.sort_by(each => (each.camera[..], each.time, each.photo[..]))
  overruled
}
