// Lays out an assessment for a terminal.
import printf
import unicode
import ./assessment { Assessment, Gap }
import ./chains { Routes }
import ./pairing { Pairing }
import ./planner { Plan }
import ./schedule { Schedule, Status }
import ./sites { Part, ServerId, ServiceId, Sites, SystemId }
import ./span
import ./wording

// Lists of services are wrapped at this column.
const width = 100

// Every line goes through this, so that a name can't move the cursor or forge a line of its own.
type Page { text: Text = "" }

fn Page.line(edit self, line: Str) { @text.add("{printf.replace_control_chars(line)}\n") }

fn Page.section(edit self, title: Str) { @text.add("\n{title}\n") }

fn Page.table(edit self, rows: [List<Text>]) { @text.add(unicode.format_table(rows, [])) }

pub fn full(sites: Sites, plan: Plan, assessment: Assessment) -> Text {
  var page = Page {}
  page.summary(sites, assessment)
  if not plan.is_best {
    page.line("There were too many pairings to try, so a better pairing may exist.")
  }

  page.services(sites, assessment)
  if not assessment.gaps.is_empty() { page.section("GAPS, WORST FIRST") }
  for at, gap in assessment.gaps {
    if at > 0 { page.line("") }
    page.gap(sites, plan.pairing, at + 1, gap)
    page.blocked_services(sites, gap)
  }

  page.pairs(sites, plan.pairing, assessment)
  page.spares(sites, plan.pairing)
  page.text
}

fn Page.summary(edit self, sites: Sites, assessment: Assessment) {
  statuses = sites.services_by_tier().map(id => assessment.schedule.status(sites, id))
  can_cope = statuses.all(status => status == :ready)
  @line(if can_cope { "The standby site could cope." } else { "The standby site could NOT cope." })
  counts = Status.all.map(status => "{statuses.count(each => each == status)} {status.name}")
  @line("Of {statuses.size.with_noun("service", "services")}: {counts.join(", ")}.")

  pointing = assessment.gaps.count(gap => gap.points_to_production())
  if pointing > 0 {
    subject = pointing.with_noun("standby system still points", "standby systems still point")
    @line("{subject} to production.")
  }
}

fn Page.services(edit self, sites: Sites, assessment: Assessment) {
  var gap_numbers = Map<ServiceId, List<Text>>()
  for at, gap in assessment.gaps {
    for id in gap.blocked { gap_numbers.get_or_insert(id, []).push("{at + 1}") }
  }

  var rows: List<List<Text>> = [["Tier", "Service", "Status", "Up after", "Target", "Gaps"]]
  for id in sites.services_by_tier() {
    service = sites.services[id]
    rows.push([
      "{service.tier}",
      service.name,
      assessment.schedule.status(sites, id).name,
      time_cell(assessment.schedule.ready_after.get(:service(id))),
      time_cell(service.target?.length),
      gap_numbers.get(id).map(numbers => numbers.join(", ")) else "-",
    ])
  }

  @section("SERVICES")
  @table(rows)
}

fn time_cell(time: Duration?) -> Text { span.show(time else return "-") }

fn Page.gap(edit self, sites: Sites, pairing: Pairing, number: Int, gap: Gap) {
  @line("{number}. {wording.heading(sites, gap)}")
  for sentence in wording.sentences(sites, pairing, gap) { @line("   {sentence}") }
}

fn Page.blocked_services(edit self, sites: Sites, gap: Gap) {
  if gap.blocked.is_empty() { @line("   Blocks no service.") }
  for ids in gap.blocked.chunks_by(id => sites.services[id].tier) {
    var line = "   Blocks tier {sites.services[ids[0]].tier}:"
    indent = " ".repeat(line.size)
    for at, id in ids {
      item = " {sites.services[id].name}{if at + 1 < ids.size { "," } else { "" }}"
      if at > 0 and line.char_count() + item.char_count() > width {
        @line(replace(edit line, indent))
      }

      line.add(item)
    }

    @line(line)
  }
}

// A group has a row for each of its servers.
fn Page.pairs(edit self, sites: Sites, pairing: Pairing, assessment: Assessment) {
  var rows: List<List<Text>> = [["Production", "Role", "Up after", "Standby", "Backup age"]]
  for id: SystemId, system in sites.systems {
    time = time_cell(assessment.schedule.ready_after.get(:system(id)))
    first: List<Text> = [system.name, "{system.role}", time]
    if pairing.counterparts(id).is_empty() { rows.push(first + ["-", "-"]) }
    for at, server_id in pairing.counterparts(id) {
      server = sites.servers[server_id]
      backup = time_cell(server.backup_age?.length)
      rows.push(
        if at == 0 {
          first + [server.name, backup]
        } else {
          ["", "", "", "+ {server.name}", backup]
        }
      )
    }
  }

  @section("PAIRS")
  @table(rows)
}

fn Page.spares(edit self, sites: Sites, pairing: Pairing) {
  var rows: List<List<Text>> = [["Standby", "Role"]]
  for id: ServerId, server in sites.servers {
    if not pairing.holders.has(id) { rows.push([server.name, "{server.role}"]) }
  }

  if rows.size == 1 { return }
  @section("UNPAIRED STANDBY SYSTEMS")
  @table(rows)
}

// A section that says why one service is blocked, or why it takes as long as it does.
pub fn explanation(sites: Sites, assessment: Assessment, service: ServiceId) -> Text {
  var page = Page {}
  name = sites.services[service].name
  page.section("EXPLANATION")
  if assessment.schedule.ready_after.get(:service(service)) is some(time) {
    page.line("{name} would be up after {span.show(time)}. Its slowest chain is:")
    page.slowest_chain(sites, assessment.schedule, service)
    return page.text
  }

  page.line("{name} is blocked through these dependencies:")
  routes = Routes.new(assessment.schedule, :service(service))
  for at, gap in assessment.gaps {
    if not gap.blocked.has(service) { continue }
    page.line("Gap {at + 1}: {routes.to(gap.part).map(part => "{sites.name(part)}").join(" -> ")}")
  }

  page.text
}

fn Page.slowest_chain(edit self, sites: Sites, schedule: Schedule, service: ServiceId) {
  var rows: List<List<Text>> = [["Start", "Takes", "Up after"]]
  for part in chains.slowest(schedule, :service(service)) {
    if part is :system(_) { continue }  // Its time is its servers'.
    takes = span.show(schedule.steps[part].takes)
    rows.push([wording.label(sites, part), takes, span.show(schedule.ready_after[part])])
  }

  @table(rows)
}
