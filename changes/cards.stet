// Uploading and withdrawing cards.

part of camtrap

// A photograph as it's found on a card. Its id has to be the same each time the card is read, and
// its stamp is the time by the camera's own clock.
pub data Frame { id: Text, stamp: Int }

// A memory card, with the true times at which it went into its camera and came out.
pub data Card { camera: Text, span: Span, frames: List<Frame> }

spec fn is_from(photo: Photo, card: Card, frame: Frame) -> Bool {
  photo.camera == card.camera and photo.card == card.span and photo.stamp == frame.stamp
}

// Whether the card, and everything on it, is already in the register.
spec fn Register.holds(self, card: Card) -> Bool {
  has_card(@cameras, card.camera, card.span) and every frame in card.frames {
    @photos.get(frame.id) is some(photo) and is_from(photo, card, frame)
  }
}

// Whether the card is well formed, and contradicts neither itself nor the register.
spec fn Register.accepts(self, card: Card) -> Bool {
  not card.camera.is_empty()
    and card.span.is_valid()
    and (every other in @camera_named(card.camera).cards {
      other == card.span or not other.overlaps(card.span)
    })
    and @accepts_frames(card, card.frames)
    and not @is_another_card(card)
}

// It has photographs, and so has a held card with its camera and dates, but they share none.
spec fn Register.is_another_card(self, card: Card) -> Bool {
  not card.frames.is_empty()
    and (any _, photo in @photos { photo.is_on(card.camera, card.span) })
    and not any frame in card.frames {
      @photos.get(frame.id) is some(photo) and photo.is_on(card.camera, card.span)
    }
}

spec fn Register.accepts_frames(self, card: Card, frames: [Frame]) -> Bool {
  every frame in frames {
    not frame.id.is_empty()
      and spans.is_time(frame.stamp)
      and (if @photos.get(frame.id) is some(photo) { is_from(photo, card, frame) })
      and every other in frames { other.id != frame.id or other.stamp == frame.stamp }
  }
}

// Records a card, and returns how many of its photographs are new. A card may come in several
// parts, each with the same camera and span. Once it has photographs, a part that has any has to
// repeat one of them, or it could be another camera's card that was given this one's name.
export fn Register.upload(edit self, card: Card) -> Int fails Problem {
  claim never panics
  claim succeeds == (old self).accepts(card)
  claim if succeeds { @holds(card) and result == @photos.size - old @photos.size }
  claim if fails or (old self).holds(card) { identical(self, old self) }

  // It adds nothing else, and takes nothing away.
  claim every id, photo in old @photos { @photos.get(id) == photo }
  claim every id, _ in @photos {
    (old @photos).has(id) or any frame in card.frames { frame.id == id }
  }

  claim @keeps_the_rest(old self, card.camera)
  claim if succeeds {
    @camera_named(card.camera).is_with_card((old self).camera_named(card.camera), card.span)
  }

  if card.camera.is_empty() { fail :empty_name }
  if not card.span.is_valid() { fail :invalid_span }
  fresh = @new_photos(card)
  is_all_new = not card.frames.is_empty() and card.frames.all(frame => fresh.has(frame.id))
  if is_all_new and @filled_cards.has((card.camera, card.span)) { fail :card_shares_no_photo }

  // This is the last step that can fail, and it can't for a new camera.
  @cameras.get_or_insert(card.camera, Camera()).add_card(card.span)
  add_photos(edit @photos, fresh)
  if is_all_new { @filled_cards.add((card.camera, card.span)) }
  fresh.size
}

fn add_photos(edit photos: Map<Text, Photo>, fresh: Map<Text, Photo>) {
  proved require every id, _ in fresh { not photos.has(id) }
  claim every id: Text { photos.get(id) == (fresh.get(id) else (old photos).get(id)) }
  claim photos.size == old photos.size + fresh.size
  claim if fresh.is_empty() { identical(photos, old photos) }

  for id, photo in fresh { photos[id] = photo }
}

// Checks each of a card's frames, and returns those that the register doesn't have.
fn Register.new_photos(self, card: Card) -> Map<Text, Photo> fails Problem {
  claim succeeds == @accepts_frames(card, card.frames)
  claim if succeeds { @are_new_photos(result, card, card.frames) }

  var fresh = Map<Text, Photo>()
  for at, frame in card.frames {
    invariant @accepts_frames(card, card.frames[..at])
    invariant @are_new_photos(fresh, card, card.frames[..at])

    if frame.id.is_empty() { fail :empty_name }
    stamp = Time.of(frame.stamp) else fail :invalid_time
    photo = Photo { camera: card.camera, card: card.span, stamp }

    if (@photos.get(frame.id) else fresh.get(frame.id)) is some(known) {
      if known != photo { fail :photo_conflict(frame.id) }
    } else {
      fresh[frame.id] = photo
    }
  }

  fresh
}

spec fn Register.are_new_photos(
  self,
  fresh: Map<Text, Photo>,
  card: Card,
  frames: [Frame],
) -> Bool {
  (every id, photo in fresh {
    not @photos.has(id) and any frame in frames { frame.id == id and is_from(photo, card, frame) }
  })
    and every frame in frames {
      (@photos.get(frame.id) else fresh.get(frame.id)) is some(photo)
        and is_from(photo, card, frame)
    }
}

// Takes out a card and its photographs, so that it can be uploaded with the right camera or dates.
// Their votes and rulings count again when they come back.
export fn Register.withdraw_card(edit self, camera: Str, span: Span) fails Problem {
  claim never panics
  claim succeeds == has_card(old @cameras, camera, span)
  claim if fails { identical(self, old self) }

  // It takes that card and the photographs on it, and nothing else.
  claim @camera_named(camera).is_without_card((old self).camera_named(camera), span)
  claim every id: Text {
    @photos.get(id)
      == if (old @photos).get(id) is some(photo)
          and (photo.camera != camera or photo.card != span) {
            photo
          } else {
            none
          }
  }

  claim @keeps_the_rest(old self, camera)

  edit known = @cameras.get(camera) else fail :unknown_card
  known.remove_card(span)
  @photos.retain((_, photo) => photo.camera != camera or photo.card != span)
  unmark_filled(edit @filled_cards, camera, span)
}

// Takes a card out of the index. This goes through it all, since making a key would need memory,
// and withdrawing never does.
fn unmark_filled(edit filled: Set<(Text, Span)>, camera: Str, span: Span) {
  claim every key: (Text, Span) {
    filled.has(key) == ((old filled).has(key) and (key.0 != camera or key.1 != span))
  }

  filled.retain(key => key.0 != camera or key.1 != span)
}
