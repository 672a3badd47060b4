// Figures for two periods can be added up: no visit or second is lost between them, or counted in
// both. The lemma that Rates.of uses comes last.

part of rates

pub proof fn visits_add_up(
  visits: [Visit],
  camera: Text?,
  species: Text,
  start: Int,
  middle: Int,
  end: Int,
) {
  require start <= middle <= end
  claim visit_count(visits, camera, species, Span { start, end })
    == visit_count(visits, camera, species, Span { start, end: middle })
      + visit_count(visits, camera, species, Span { start: middle, end })
}

pub proof fn seconds_add_up(camera: Camera, start: Int, middle: Int, end: Int) {
  require start <= middle <= end
  claim camera.seconds_watching(start, end)
    == camera.seconds_watching(start, middle) + camera.seconds_watching(middle, end)
}

// In a period that has all of its photographs, a visit is counted unless none is in working time.
pub proof fn no_visit_is_dropped(visit: Visit, period: Span) {
  require every shot in visit.shots { period.has(shot.time) }
  claim counts_in(visit, period) == visit.shots.any(shot => shot.in_working_time)
}

proof fn counted_visit_was_watched(visit: Visit, cameras: Map<Text, Camera>, period: Span) {
  require was_watched(visit, cameras), counts_in(visit, period)
  claim cameras[visit.camera].seconds_watching(period.start, period.end) > 0
}
