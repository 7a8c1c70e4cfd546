// What the page and the sheet say of a job that's unplaced.
import ./plan_view { PlanView }
import ./planner { Reason }

// On a sent day, a job that was booked later may have been placed first. And a crew that's off
// might have had the shift or the depot for it.
table sentence(reason: Reason, is_sent: Bool, is_anyone_off: Bool) -> Str {
  :no_crews       | _     | false => "There are no crews."
  :no_crews       | _     | true  => "Every crew has the day off."
  :outside_shifts | _     | false => "No crew's shift can hold it inside its window."
  :outside_shifts | _     | true  => "No working crew's shift can hold it inside its window."
  :too_far        | _     | false => "No crew can get there in time from its depot."
  :too_far        | _     | true  => "No working crew can get there in time from its depot."
  :floor_wet      | _     | _     => "A crew has room for it, but not for the floor to dry."
  :crews_busy     | false | _     => "The crews that could do it are busy with earlier bookings."
  :crews_busy     | true  | _     =>
    "The crews that could do it are busy with earlier bookings or sent jobs."
}

// Returns each reason's words for this day. It looks at every crew, so call it once for a plan.
pub fn in_words(view: PlanView) -> Map<Reason, Text> {
  is_anyone_off = view.plan.crews.any(crew => crew.off)
  Map.of(Reason.all, reason => (reason, Text(sentence(reason, view.is_sent, is_anyone_off))))
}
