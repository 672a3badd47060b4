// The photographs that need another opinion.

part of camtrap

// A photograph that needs another opinion, with its true time.
pub data Unsettled {
  photo: Text,
  camera: Text,
  time: Int,
  // The time is a guess.
  is_in_doubt: Bool,
  // Those who have voted, in order of name, so that someone else can be asked.
  voters: List<Text>,
  // Two votes name different sets of species. Otherwise there are just too few.
  is_disputed: Bool,
  // The species that it already has visits for, and those still to be decided, in order of name.
  present: List<Text>,
  open: List<Text>,
}

// Returns the photographs that neither a ruling nor their votes settle, in order of camera and
// time.
export fn Register.needs_opinion(self, agreement: Agreement) -> List<Unsettled> fails Problem {
  claim never panics
  claim succeeds == agreement.is_valid()
  claim if succeeds {
    every id: Text {
      result.count(each => each.photo == id)
        == Int(@photos.has(id) and not @is_settled(id, agreement))
    }
  }

  claim if succeeds {
    every each in result {
      @was_taken(each.photo, each.camera, each.time, each.is_in_doubt)
    }
  }

  claim if succeeds {
    every each in result {
      votes = @counted_votes(each.photo)
      are_voters(each.voters, @votes_on(each.photo))
        and each.is_disputed == differ(votes)
        and tags.are_present(each.present, votes, agreement)
        and tags.are_open(each.open, votes, agreement)
    }
  }

  if not agreement.is_valid() { fail :invalid_agreement }

  var unsettled = List<Unsettled>()
  for id, photo in @photos {
    invariant every other: Text {
      unsettled.count(each => each.photo == other)
        == Int(@photos.has(other) and not _rest.has(other) and not @is_settled(other, agreement))
    }

    invariant every each in unsettled { are_voters(each.voters, @votes_on(each.photo)) }
    invariant every each in unsettled { each.is_disputed == differ(@counted_votes(each.photo)) }
    invariant every each in unsettled {
      tags.are_present(each.present, @counted_votes(each.photo), agreement)
    }

    invariant every each in unsettled {
      tags.are_open(each.open, @counted_votes(each.photo), agreement)
    }

    if @rulings.has(id) { continue }
    verdict = @verdict(id, agreement)
    if verdict.is_settled { continue }
    Timing { time, is_in_doubt } = @timing(photo)
    unsettled.push(Unsettled {
      photo: id,
      camera: photo.camera,
      time,
      is_in_doubt,
      voters: tags.voters(@votes_on(id)),
      is_disputed: @is_disputed(id),
      present: verdict.present,
      open: verdict.open,
    })
  }

  unsettled.sort_by(each => (each.camera[..], each.time, each.photo[..]))
  unsettled
}

fn Register.is_disputed(self, photo: Str) -> Bool {
  claim result == differ(@counted_votes(photo))

  @with_counted_votes(photo, tags.is_disputed)
}
