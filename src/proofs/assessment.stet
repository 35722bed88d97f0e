// Terms and lemmas for the proof that a part is blocked just when it relies on a gap.
part of assessment

// What's known of a schedule once its order has been checked.
spec fn is_checked(sites: Sites, pairing: Pairing, schedule: Schedule) -> Bool {
  schedule.has_steps_for(sites, pairing)
    and schedule.is_in_order()
    and blocks_only_for_cause(schedule.steps, schedule.order, schedule.ready_after)
    and blocks_every_knot(schedule.steps, schedule.ready_after)
    and every part, time in schedule.ready_after {
      is_ready_by(sites, pairing, schedule.ready_after, part, time)
    }
}

spec fn is_right(sites: Sites, pairing: Pairing, schedule: Schedule, gap: Gap) -> Bool {
  gap.is_traced(sites, pairing)
    and gap.is_real(sites, pairing)
    and not schedule.ready_after.has(gap.part)
}

spec fn has_every_fault(schedule: Schedule, gaps: [Gap]) -> Bool {
  every part, step in schedule.steps {
    step.faults.is_empty() or any gap in gaps { gap.part == part and gap.faults == step.faults }
  }
}

spec fn all_rely_on(sites: Sites, pairing: Pairing, members: [Part], end: Part) -> Bool {
  opaque
  every member in members { relies_on(sites, pairing, member, end) }
}

spec fn has_circle(sites: Sites, pairing: Pairing, gaps: [Gap], members: [Part]) -> Bool {
  any gap in gaps { all_rely_on(sites, pairing, members, gap.part) }
}

spec fn meets_a_gap(sites: Sites, pairing: Pairing, gaps: [Gap], part: Part) -> Bool {
  any gap in gaps { relies_on(sites, pairing, part, gap.part) }
}

proof fn is_blocked_by_gaps(
  sites: Sites,
  pairing: Pairing,
  schedule: Schedule,
  gaps: [Gap],
  part: Part,
) {
  require is_checked(sites, pairing, schedule), sites.has(part), has_every_fault(schedule, gaps)
  require every members in schedule.circles { has_circle(sites, pairing, gaps, members) }
  require every gap in gaps { not schedule.ready_after.has(gap.part) }
  claim schedule.ready_after.has(part) == not meets_a_gap(sites, pairing, gaps, part)

  prove every gap in gaps {
    if relies_on(sites, pairing, part, gap.part) { not schedule.ready_after.has(part) }
  } by {
    tracing.reaches_back(sites, pairing, each => not schedule.ready_after.has(each), part, gap.part)
  }

  if schedule.order.find(part) is some(at) { leads_to_a_gap(sites, pairing, schedule, gaps, at) }
}

// A blocked part with no fault and no circle waits for an earlier one that's blocked, and so on
// down.
proof fn leads_to_a_gap(sites: Sites, pairing: Pairing, schedule: Schedule, gaps: [Gap], at: Int) {
  require schedule.has_steps_for(sites, pairing), schedule.is_in_order()
  require blocks_only_for_cause(schedule.steps, schedule.order, schedule.ready_after)
  require has_every_fault(schedule, gaps), 0 <= at < schedule.order.size
  require every members in schedule.circles { has_circle(sites, pairing, gaps, members) }
  claim schedule.ready_after.has(schedule.order[at])
    or meets_a_gap(sites, pairing, gaps, schedule.order[at])
  decreases at

  part = schedule.order[at]
  tracing.relies_on_itself(sites, pairing, part)
  prove every earlier in 0..at {
    if needs(sites, pairing, part, schedule.order[earlier])
        and not schedule.ready_after.has(schedule.order[earlier]) {
      meets_a_gap(sites, pairing, gaps, part)
    }
  } by {
    leads_to_a_gap(sites, pairing, schedule, gaps, earlier)
    prove every gap in gaps {
      if relies_on(sites, pairing, schedule.order[earlier], gap.part) {
        relies_on(sites, pairing, part, gap.part)
      }
    } by {
      tracing.relies_through(sites, pairing, part, schedule.order[earlier], gap.part)
    }
  }
}

proof fn lists_at_each_fault(
  sites: Sites,
  pairing: Pairing,
  schedule: Schedule,
  gaps: [Gap],
  id: ServiceId,
  part: Part,
) {
  require schedule.has_steps_for(sites, pairing), has_every_fault(schedule, gaps)
  require every gap in gaps { gap.is_traced(sites, pairing) }
  require sites.has(:service(id)), sites.has(part), relies_on(sites, pairing, :service(id), part)
  claim is_sound(sites, pairing, part)
    or any gap in gaps { gap.part == part and gap.blocked.has(id) }
}
