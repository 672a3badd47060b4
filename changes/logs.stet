// Replacing a camera's outages and its clock checks.

part of camtrap

// Replaces all of a camera's outages. They may overlap, and may come before its cards do.
export fn Register.set_outages(edit self, camera: Str, outages: [Span]) fails Problem {
  claim never panics
  claim succeeds == (not camera.is_empty() and every outage in outages { outage.is_valid() })
  claim if fails { identical(self, old self) }
  claim if succeeds {
    @cameras.get(camera) is some(known)
      and known.outages.is_empty() == outages.is_empty()
      and every time: Int { known.outages.covers(time) == covers(outages, time) }
  }

  spec before = (old self).camera_named(camera)
  claim @camera_named(camera).cards == before.cards
    and identical(@camera_named(camera).clock, before.clock)
  claim identical(@photos, old @photos) and @keeps_the_rest(old self, camera)

  if camera.is_empty() { fail :empty_name }
  if not outages.all(outage => outage.is_valid()) { fail :invalid_span }
  @cameras.get_or_insert(camera, Camera()).outages = SpanSet.of(outages)
}

// Replaces all of a camera's clock checks. They may be in any order.
export fn Register.set_clock_checks(edit self, camera: Str, checks: [ClockCheck]) fails Problem {
  claim never panics
  claim succeeds == (not camera.is_empty() and are_consistent(checks))
  claim if fails { identical(self, old self) }

  // Nothing is left of the earlier checks.
  claim if succeeds {
    identical(@camera_named(camera).clock, CameraClock.of(checks))
  }

  spec before = (old self).camera_named(camera)
  claim @camera_named(camera).cards == before.cards
    and identical(@camera_named(camera).outages, before.outages)
  claim identical(@photos, old @photos) and @keeps_the_rest(old self, camera)

  if camera.is_empty() { fail :empty_name }
  clock = CameraClock.of(checks)
  @cameras.get_or_insert(camera, Camera()).clock = clock
}
