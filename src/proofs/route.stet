part of route

// If a workable day begins with the same `count` jobs as `stops`, its next can't start any sooner
// than it promptly would after those.
pub proof fn no_day_is_sooner(
  crew: Crew,
  stops: [Stop],
  count: Int,
  day: LongerDay,
  drying: Int,
  start: Int,
) {
  require 0 <= count <= stops.size, count < day.stops.size
  require count <= day.position or drying == crew.drying
  require every i in 0..count { day.stops[i].job == stops[i].job }
  require starts_promptly(crew, stops), is_workable(crew, day, drying)
  require is_prompt(
    crew,
    stops,
    count,
    day.stops[count].job,
    if count == day.position { drying } else { crew.drying },
    start,
  )
  claim start <= day.stops[count].start
  decreases count

  prove every i in 0..count { stops[i].start <= day.stops[i].start } by {
    no_day_is_sooner(crew, stops, i, day, drying, stops[i].start)
  }
}
