// Lays out an assessment for a terminal.
import printf
import unicode
import ./assessment { Assessment, Gap }
import ./chains { Routes }
import ./pairing { Pairing }
import ./planner { Plan }
import ./schedule { Schedule, Status }
import ./sites { Part, ServerId, ServiceId, Sites, SystemId }
import ./span
import ./tiers { Tiers, all_tiers, is_chosen }
import ./wording

part proofs/report

// Lists of services are wrapped at this column.
const width = 100

// Every line goes through this, so that a name can't move the cursor or forge a line of its own.
type Page { text: Text = "" }

fn Page.line(edit self, line: Str) { @text.add("{printf.replace_control_chars(line)}\n") }

fn Page.section(edit self, title: Str) { @text.add("\n{title}\n") }

fn Page.table(edit self, rows: [List<Text>]) { @text.add(unicode.format_table(rows, [])) }

// Whether a report has to have a gap. An inventory's own circle is due too, but that's only tested.
pub spec fn is_due(sites: Sites, tiers: Tiers, gap: Gap) -> Bool {
  every service in sites.services { service.tier <= tiers.last }
    or gap.is_always_whole()
    or any id in gap.blocked { is_chosen(sites, tiers, id) }
}

// Whether a text has a paragraph about a gap.
pub spec fn shows(text: [u8], sites: Sites, tiers: Tiers, gap: Gap) -> Bool {
  opaque
  any lines: List<Text> {
    tell_of(lines, sites, tiers, gap) and text.contains(paragraph(lines))
  }
}

// Whether some lines are a heading that names a gap's part, with its production addresses and each
// service that it blocks indented below. The table of services names them too, but isn't indented.
// Only a gap that's always whole has to name the services that are left out.
pub spec fn tell_of(lines: [Text], sites: Sites, tiers: Tiers, gap: Gap) -> Bool {
  opaque
  heading = lines.first() else return false
  below = lines[1..]
  (gap.faults is [:circle(_)]
      or (sites.is_in_range(gap.part) and heading.bytes.contains(sites.name(gap.part))))
    and are_indented(below)
    and every id in gap.blocked {
      if gap.is_always_whole() or is_chosen(sites, tiers, id) { name_service(below, sites, id) }
    }
    and every fault in gap.faults {
      if fault is :stray(:production(target, _)) {
        mention(below, "STILL POINTS TO PRODUCTION: {target}")
      }
    }
}

pub spec fn are_indented(lines: [Text]) -> Bool {
  every line in lines { line.bytes.starts_with("   ") }
}

pub spec fn name_service(lines: [Text], sites: Sites, id: ServiceId) -> Bool {
  Int(id) < sites.services.size and mention(lines, sites.services[id].name)
}

pub spec fn mention(lines: [Text], words: [u8]) -> Bool {
  any line in lines { line.bytes.contains(words) }
}

pub fn paragraph(lines: [Text]) -> Text {
  claim result == lines.flat_map(line => printf.replace_control_chars(line).bytes + ['\n'])

  var page = Page {}
  for line in lines { page.line(line) }
  page.text
}

pub fn full(sites: Sites, plan: Plan, assessment: Assessment, tiers: Tiers = all_tiers) -> Text {
  claim every gap in assessment.gaps {
    if is_due(sites, tiers, gap) { shows(result, sites, tiers, gap) }
  }

  var page = Page {}
  page.summary(sites, assessment, tiers)
  if not plan.is_best {
    page.line("There were too many pairings to try, so a better pairing may exist.")
  }

  // A table of one column, so that a role with invisible marks is spelled as it is in PAIRS.
  page.table(assessment.deficits.map(deficit => [wording.wiring_warning(sites, deficit)]))
  page.services(sites, assessment, tiers)

  is_narrowed = tiers.count_left_out(sites) > 0
  var is_first = true
  for at, gap in assessment.gaps {
    invariant every done in assessment.gaps[..at] {
      if is_due(sites, tiers, done) { shows(page.text, sites, tiers, done) }
    }

    if is_narrowed and not gap.is_kept(sites, tiers) { continue }
    if is_first { page.section("GAPS, WORST FIRST") } else { page.line("") }
    page.gap(sites, plan.pairing, tiers, at + 1, gap)
    is_first = false
  }

  page.pairs(sites, plan.pairing, assessment)
  page.unpaired(sites, plan.pairing)
  page.text
}

fn Page.summary(edit self, sites: Sites, assessment: Assessment, tiers: Tiers) {
  statuses = tiers.services(sites).map(id => assessment.schedule.status(sites, id))
  can_cope = statuses.all(status => status == :ready)
  @line(if can_cope { "The standby site could cope." } else { "The standby site could NOT cope." })
  counts = Status.all.map(status => "{statuses.count(each => each == status)} {status.name}")
  @line("Of {statuses.size.with_noun("service", "services")}: {counts.join(", ")}.")

  left_out = tiers.count_left_out(sites)
  if left_out > 0 {
    @line("Left out by --tier {tiers}: {left_out.with_noun("service", "services")}.")
  }

  pointing = assessment.gaps.count(gap => gap.points_to_production())
  if pointing > 0 {
    subject = pointing.with_noun("standby system still points", "standby systems still point")
    @line("{subject} to production.")
  }
}

fn Page.services(edit self, sites: Sites, assessment: Assessment, tiers: Tiers) {
  var gap_numbers = Map<ServiceId, List<Text>>()
  for at, gap in assessment.gaps {
    for id in gap.blocked { gap_numbers.get_or_insert(id, []).push("{at + 1}") }
  }

  var rows: List<List<Text>> = [["Tier", "Service", "Status", "Up after", "Target", "Gaps"]]
  for id in tiers.services(sites) {
    service = sites.services[id]
    rows.push([
      "{service.tier}",
      service.name,
      assessment.schedule.status(sites, id).name,
      time_cell(assessment.schedule.ready_after.get(:service(id))),
      time_cell(service.target?.length),
      gap_numbers.get(id).map(numbers => numbers.join(", ")) else "-",
    ])
  }

  @section("SERVICES")
  @table(rows)
}

fn time_cell(time: Duration?) -> Text { span.show(time else return "-") }

fn Page.gap(edit self, sites: Sites, pairing: Pairing, tiers: Tiers, number: Int, gap: Gap) {
  claim shows(@text, sites, tiers, gap)
  claim every other: Gap {
    if shows(old @text, sites, tiers, other) { shows(@text, sites, tiers, other) }
  }

  @text.add(paragraph(gap_lines(sites, pairing, tiers, number, gap)))
}

fn gap_lines(sites: Sites, pairing: Pairing, tiers: Tiers, number: Int, gap: Gap) -> List<Text> {
  claim tell_of(result, sites, tiers, gap)

  heading = "{number}. {wording.heading(sites, gap)}"
  sentences = wording.sentences(sites, pairing, gap).map(sentence => "   {sentence}")
  if gap.blocked.is_empty() { return [heading] + sentences + ["   Blocks no service."] }
  is_whole = gap.is_always_whole()
  listed = gap.blocked.filter(id => is_whole or tiers.has(sites, id))
  [heading] + sentences + blocked_lines(sites, listed)
}

fn blocked_lines(sites: Sites, blocked: [ServiceId]) -> List<Text> {
  claim every id in blocked { name_service(result, sites, id) }
  claim are_indented(result)

  var lines = List<Text>()
  tiers = blocked.chunks_by(id => sites.services[id].tier)
  prove every id in blocked {
    any ids in tiers { ids.has(id) }
  }

  for at, ids in tiers {
    invariant every done in 0..at {
      every id in tiers[done] { name_service(lines, sites, id) }
    }

    lines.append(tier_lines(sites, ids))
  }

  lines
}

fn tier_lines(sites: Sites, ids: [ServiceId]) -> List<Text> {
  claim every id in ids { name_service(result, sites, id) }
  claim are_indented(result)

  var lines = List<Text>(), line = "   Blocks tier {sites.services[ids[0]].tier}:"
  indent = " ".repeat(line.size)
  for at, id in ids {
    invariant are_indented(lines) and line.bytes.starts_with("   ")
    invariant every done in 0..at { name_service(lines + [line], sites, ids[done]) }

    item = " {sites.services[id].name}{if at + 1 < ids.size { "," } else { "" }}"
    if at > 0 and line.char_count() + item.char_count() > width {
      lines.push(replace(edit line, indent))
    }

    line.add(item)
  }

  lines + [line]
}

// A group has a row for each of its servers.
fn Page.pairs(edit self, sites: Sites, pairing: Pairing, assessment: Assessment) {
  claim @text.starts_with(old @text)

  var rows: List<List<Text>> = [
    ["Production", "Role", "Up after", "Standby", "Backup age", "Reserved"],
  ]
  for id: SystemId, system in sites.systems {
    time = time_cell(assessment.schedule.ready_after.get(:system(id)))
    first: List<Text> = [system.name, "{system.role}", time]
    if pairing.counterparts(id).is_empty() { rows.push(first + ["-", "-", "-"]) }
    for at, server_id in pairing.counterparts(id) {
      server = sites.servers[server_id]
      backup = time_cell(server.backup_age?.length)
      reserved: Text = if sites.reserved.holders.has(server_id) { "yes" } else { "-" }
      rows.push(
        if at == 0 {
          first + [server.name, backup, reserved]
        } else {
          ["", "", "", "+ {server.name}", backup, reserved]
        }
      )
    }
  }

  // The last column is only shown if it has something to say.
  if sites.reserved.holders.is_empty() {
    for edit row in rows { _ = row.pop() }
  }

  @section("PAIRS")
  @table(rows)
}

fn Page.unpaired(edit self, sites: Sites, pairing: Pairing) {
  claim @text.starts_with(old @text)

  var rows: List<List<Text>> = [["Standby", "Role"]]
  for id: ServerId, server in sites.servers {
    if not pairing.holders.has(id) { rows.push([server.name, "{server.role}"]) }
  }

  if rows.size == 1 { return }
  @section("UNPAIRED STANDBY SYSTEMS")
  @table(rows)
}

// A section that says why one service is blocked, or why it takes as long as it does.
pub fn explanation(sites: Sites, assessment: Assessment, service: ServiceId) -> Text {
  var page = Page {}
  name = sites.services[service].name
  page.section("EXPLANATION")
  if assessment.schedule.ready_after.get(:service(service)) is some(time) {
    page.line("{name} would be up after {span.show(time)}. Its slowest chain is:")
    page.slowest_chain(sites, assessment.schedule, service)
    return page.text
  }

  page.line("{name} is blocked through these dependencies:")
  routes = Routes.new(assessment.schedule, :service(service))
  for at, gap in assessment.gaps {
    if not gap.blocked.has(service) { continue }
    page.line("Gap {at + 1}: {routes.to(gap.part).map(part => "{sites.name(part)}").join(" -> ")}")
  }

  page.text
}

fn Page.slowest_chain(edit self, sites: Sites, schedule: Schedule, service: ServiceId) {
  var rows: List<List<Text>> = [["Start", "Takes", "Up after"]]
  for part in chains.slowest(schedule, :service(service)) {
    if part is :system(_) { continue }  // Its time is its servers'.
    takes = span.show(schedule.steps[part].takes)
    rows.push([wording.label(sites, part), takes, span.show(schedule.ready_after[part])])
  }

  @table(rows)
}
