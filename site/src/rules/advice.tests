import ./drawn_clubs { Days, SmallClub, with_pencilled }
import ./model
import ./plan { Pilot }
import ./planner { plan_for }

test "a pencilled day's advice is what trying it out with both plans would show" (
  club: SmallClub,
  weekend_in: Days,
) {
  set_time_limit(120s)
  (given, ticked) = SmallClub { ..club, is_for_a_weekend: true, starts_in: weekend_in }.full()
  whole = SmallClub { ..club, is_for_a_weekend: false }.goal(given.privileges)

  // She has pencilled in the weekend's plan, beside flights of her own.
  before = with_pencilled(given, given.intended)
  pilot = with_pencilled(given, given.intended + plan_for(before, ticked).to_pencil_in)
  early = Pilot { ..pilot, intended: pilot.intended.filter(it => it.day < ticked.days.first) }
  season = Course { pilot, goal: whole, plan: plan_for(pilot, whole) }
  weekend = Course { pilot: early, goal: ticked, plan: plan_for(early, ticked) }
  for when in Set.of(pilot.intended.map(it => it.day)) {
    expect advice(season, weekend, when) == model.advice(season, weekend, when)
  }
}
