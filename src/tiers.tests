// Leaves one space between the columns of each table.
import ./assessment { Assessment }
import ./planner { Plan }
import ./report
import ./worlds

fn unaligned(text: Str) -> List<Text> { text.lines().map(line => line.words().list().join(" ")) }

test "under --tier, the report and the exit code are what the model makes of the full report" {
  set_time_limit(120s)
  seed = each(0..1000)
  world = each(
    worlds.basic(seed, is_tangled: true),
    worlds.with_reservations(worlds.drifted(seed, 5), seed),
    worlds.with_reservations(worlds.rewired(seed), seed),
  )
  sites = world.sites()
  plan = Plan { ..Plan.new(sites), is_best: seed % 2 == 0 }
  assessment = Assessment.new(sites, plan.pairing)
  full = report.full(sites, plan, assessment)
  for last in 1..=3 {
    if world.services.all(each => each.tier > last) { continue }
    expected = world.narrowed(full, last)
    expect unaligned(report.full(sites, plan, assessment, Tiers { last })) == unaligned(expected)
    has_trouble =
      ["could NOT", "STILL POINTS", "The wiring to"].any(words => expected.contains(words))
    expect assessment.is_all_clear(sites, Tiers { last }) == not has_trouble
  }
}
