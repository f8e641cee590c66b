// How one kind of work is divided among the people who did it, and when that makes it fragile.
import ./hours { Hours, ReportedHours }

// All that others may learn from a report.
pub data Stint { member_id: Text, hours: ReportedHours }

// Each member who did some of the work has one entry.
pub data Bar { hours: Map<Text, Hours> = Map() }

pub spec fn hours_in(stints: [Stint]) -> Int { stints.sum(stint => stint.hours.units) }

pub spec fn hours_by(stints: [Stint], member_id: Str) -> Int {
  stints.sum(stint => if stint.member_id == member_id { stint.hours.units } else { 0 })
}

spec fn hours_by_any_of(stints: [Stint], member_ids: Set<Text>) -> Int {
  stints.sum(stint => if member_ids.has(stint.member_id) { stint.hours.units } else { 0 })
}

pub spec fn held_by(hours: Map<Text, Hours>, member_ids: Set<Text>) -> Int {
  hours.entry_list().sum(entry => if member_ids.has(entry.key) { entry.value.units } else { 0 })
}

pub fn Bar.of(stints: [Stint]) -> Bar {
  claim every member_id: Text {
    result.hours_of(member_id).units == hours_by(stints, member_id)
  }

  claim units_in(result) == hours_in(stints)
  claim every away: Set<Text> { held_by(result.hours, away) == hours_by_any_of(stints, away) }
  claim is_in_order_of_ids(result.hours)
  claim every _, hours in result.hours { hours > 0 }

  var hours = Map<Text, Hours>()
  for done, stint in stints {
    invariant every away: Set<Text> {
      held_by(hours, away) == hours_by_any_of(stints[..done], away)
    }

    hours.get_or_insert(stint.member_id, 0) += stint.hours
  }

  prove hours.entry_list().sum(entry => entry.value.units) == hours_in(stints)
  ordered = in_order_of_ids(hours)
  proof permutation_of_equal_maps(ordered, hours)
  Bar { hours: ordered }
}

pub spec fn is_in_order_of_ids(hours: Map<Text, Hours>) -> Bool {
  hours.keys().strictly_sorted((a, b) => a < b)
}

// A Map keeps the order in which it was filled. Reports are found by their days, so that order
// would tell everyone who worked before whom.
fn in_order_of_ids(hours: Map<Text, Hours>) -> Map<Text, Hours> {
  claim result == hours and is_in_order_of_ids(result)

  Map.of(hours.keys().sorted(), id => (copy id, hours[id]))
}

// A bar's hours as hundredths, which can't overflow in a claim.
pub spec fn units_in(bar: Bar) -> Int { bar.hours.entry_list().sum(entry => entry.value.units) }

pub fn Bar.total(self) -> Hours {
  claim result.units == units_in(self)

  @hours.values().sum()
}

pub fn Bar.hours_of(self, member_id: Str) -> Hours { @hours.get(member_id) else 0 }

// Returns the member who did more than half of the hours, if anyone did.
pub fn Bar.rests_on(self) -> Text? {
  claim if result is some(member_id) {
    @hours.has(member_id) and @hours_of(member_id).units * 2 > units_in(self)
  } else {
    every _, hours in @hours { hours.units * 2 <= units_in(self) }
  }

  total = @total()
  for member_id, hours in @hours {
    if hours * 2 > total { return member_id }
  }

  none
}

pub fn Bar.is_fragile(self) -> Bool {
  claim result == has_mainstay(self)

  @rests_on() is not none
}

pub spec fn has_mainstay(bar: Bar) -> Bool {
  any _, hours in bar.hours { hours.units * 2 > units_in(bar) }
}

// The least that others would have had to take from this member to bring them down to half.
pub fn Bar.hours_over_half(self, member_id: Str) -> Hours {
  spec kept = @hours_of(member_id).units - result.units
  claim if units_in(self) >= 0 {
    result >= 0 and 2 * kept <= units_in(self) and (result == 0 or 2 * (kept + 1) > units_in(self))
  }

  max(0, @hours_of(member_id) - @total().div(2, :down))
}

// The hours that would have gone undone without these members.
pub fn Bar.uncovered(self, away: Set<Text>) -> Hours {
  claim result.units == held_by(@hours, away)

  @hours.map((member_id, hours) => if away.has(member_id) { hours } else { Hours.units(0) }).sum()
}

// What's left of the bar without these members.
pub fn Bar.without(self, away: Set<Text>) -> Bar {
  claim every member_id: Text {
    result.hours.get(member_id) == if away.has(member_id) { none } else { @hours.get(member_id) }
  }

  var hours = copy @hours
  hours.retain((member_id, _) => not away.has(member_id))
  Bar { hours }
}

// The arithmetic is right for any stints at all, with no help from the store. Whether they're the
// saved reports is left to `fragile_exactly_when_one_saved_over_half`, in src/tally.stet.
pub proof fn fragile_exactly_when_one_did_over_half(stints: [Stint]) {
  claim Bar.of(stints).is_fragile()
    == (any member_id: Text { 2 * hours_by(stints, member_id) > hours_in(stints) })
  claim if Bar.of(stints).rests_on() is some(member_id) {
    2 * hours_by(stints, member_id) > hours_in(stints)
  }
}

// The worst mistake would be to call work safe when only one person does it.
pub proof fn work_done_alone_is_fragile(stints: [Stint], member_id: Text) {
  require not stints.is_empty() and every stint in stints { stint.member_id == member_id }
  claim Bar.of(stints).rests_on() == some(member_id)

  prove hours_by(stints, member_id) == hours_in(stints) and hours_in(stints) > 0
}

// Absences take away just the hours that those members reported.
pub proof fn absences_take_their_own_hours(stints: [Stint], away: Set<Text>) {
  claim Bar.of(stints).uncovered(away).units == hours_by_any_of(stints, away)
}

// A planner would be misled if one more absence ever made work look better covered.
pub proof fn absences_never_help(stints: [Stint], some_away: Set<Text>, more_away: Set<Text>) {
  require every member_id in some_away { more_away.has(member_id) }
  claim 0 <= Bar.of(stints).uncovered(some_away) <= Bar.of(stints).uncovered(more_away)
  claim Bar.of(stints).uncovered(more_away) <= Bar.of(stints).total()

  // Each side is then a sum of reports, and the larger has all the reports of the smaller.
  absences_take_their_own_hours(stints, some_away)
  absences_take_their_own_hours(stints, more_away)
}
