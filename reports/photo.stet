// What the reports share: how one photograph's votes are counted, and when it was taken.

part of camtrap

fn Register.counted_votes(self, photo: Str) -> List<Vote> {
  claim tags.are_renamed(@votes_on(photo), result, @aliases)
  claim if @aliases.follow([]) { result == @votes_on(photo) }

  prove if @aliases.follow([]) {
    every vote in @votes_on(photo) {
      vote.species.is_counted_as_given(@aliases) and vote.counted(@aliases) == vote
    }
  }

  @votes_on(photo).map(vote => vote.counted(@aliases))
}

// Copying votes takes as long as judging them, so it's only done if the aliases change a name.
fn Register.with_counted_votes<R: Owned>(self, photo: Str, use: pure fn([Vote]) -> R) -> R {
  given = @votes_on(photo)
  if given.all(vote => vote.species.is_counted_as_given(@aliases)) { return use(given) }
  use(@counted_votes(photo))
}

fn Register.verdict(self, photo: Str, agreement: Agreement) -> Verdict {
  require agreement.is_valid()
  claim tags.are_present(result.present, @counted_votes(photo), agreement)
  claim tags.are_open(result.open, @counted_votes(photo), agreement)
  claim result == tags.judge(@counted_votes(photo), agreement)
  claim result.is_settled == tags.settle(@counted_votes(photo), agreement)

  @with_counted_votes(photo, votes => tags.judge(votes, agreement))
}

// Whether an expert or the volunteers have decided what's in this photograph, which may be nothing.
spec fn Register.is_settled(self, photo: Str, agreement: Agreement) -> Bool {
  @rulings.has(photo) or tags.settle(@counted_votes(photo), agreement)
}

fn Register.camera_of(self, photo: Photo) -> read Camera {
  proved require @cameras.has(photo.camera)

  @cameras[photo.camera]
}

fn Register.timing(self, photo: Photo) -> Timing {
  proved require @cameras.has(photo.camera) and photo.card.is_valid()

  known = @camera_of(photo)
  known.clock.timing(photo.stamp, photo.card, known.outages)
}

// Whether this is the photograph's camera, and the time and the mark that its clock gives for the
// stamp, the card and the outages.
spec fn Register.was_taken(self, id: Str, camera: Str, time: Int, is_in_doubt: Bool) -> Bool {
  @photos.get(id) is some(photo)
    and photo.camera == camera
    and @cameras.get(camera) is some(known)
    and time == known.clock.timing(photo.stamp, photo.card, known.outages).time
    and is_in_doubt == known.clock.timing(photo.stamp, photo.card, known.outages).is_in_doubt
}
