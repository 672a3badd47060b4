// The rates for a period. This counts the photographs that are waiting, and rates.stet does the
// rest.

part of camtrap

// Returns the visits per working camera day in a period, for each camera and for all of them.
export fn Register.rates(self, rules: Rules, period: Span) -> Rates fails Problem {
  claim succeeds == (period.is_valid() and rules.agreement.is_valid() and rules.quiet_gap > 0)
  claim if succeeds {
    result.has_true_effort(@cameras, period) and are_rows_for(result.cameras, @cameras)
  }

  claim if succeeds {
    are_those_with_no_card(result.cameras_with_no_card, @cameras)
  }

  // No outage or clock check goes unseen: its camera has a row, or is named.
  claim if succeeds {
    every name, camera in @cameras {
      if camera.has_log() {
        result.cameras.any(row => row.camera == name) or result.cameras_with_no_card.has(name)
      }
    }
  }

  claim if succeeds { result.has_true_counts(@visits(rules), period) }
  claim if succeeds {
    result.overall.has_true_rates() and every row in result.cameras { row.tally.has_true_rates() }
  }

  claim if succeeds {
    result.overall.waiting == result.cameras.sum(row => row.tally.waiting)
      and every row in result.cameras {
        row.tally.waiting == @count_waiting(@photos.keys(), row.camera, rules.agreement, period)
      }
  }

  if not period.is_valid() { fail :invalid_span }
  Rates.of(@cameras, @visits(rules), @waiting_by_camera(rules.agreement, period), period)
}

// Whether the photograph is in the queue, and timed in this camera's working time within the
// period.
spec fn Register.is_waiting(
  self,
  id: Str,
  camera: Str,
  agreement: Agreement,
  period: Span,
) -> Bool {
  photo = @photos.get(id) else return false
  time = @timing(photo).time
  photo.camera == camera
    and not @is_settled(id, agreement)
    and @cameras[camera].is_watching(time)
    and period.has(time)
}

spec fn Register.count_waiting(
  self,
  ids: [Text],
  camera: Str,
  agreement: Agreement,
  period: Span,
) -> Int {
  ids.count(id => @is_waiting(id, camera, agreement, period))
}

fn Register.waiting_by_camera(self, agreement: Agreement, period: Span) -> Map<Text, Int> {
  require agreement.is_valid()
  claim every camera: Text {
    (result.get(camera) else 0) == @count_waiting(@photos.keys(), camera, agreement, period)
  }

  var waiting = Map<Text, Int>()
  for id, photo in @photos {
    invariant every camera: Text {
      done = @photos.keys()[..@photos.size - _rest.size()]
      (waiting.get(camera) else 0) == @count_waiting(done, camera, agreement, period)
    }

    if @rulings.has(id) or @verdict(id, agreement).is_settled { continue }
    time = @timing(photo).time
    if period.has(time) and @camera_of(photo).is_working(time) { waiting.increment(photo.camera) }
  }

  waiting
}
