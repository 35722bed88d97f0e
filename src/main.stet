// standby PRODUCTION STANDBY [--tier N] [--explain SERVICE]
//
// Exits with 0 if all is well, 1 if a chosen service is late or blocked or the standby site points
// to production or is wired to too little, 2 if the input can't be used, and 3 if output was lost.
import cli
import io
import system
import ./assessment { Assessment }
import ./inventory { Inventories, Mistake }
import ./planner { Plan }
import ./reach
import ./report
import ./reservations
import ./sites { ServiceId, Sites }
import ./tiers { Tiers, all_tiers }

// Reports which services could start at the standby site, and what blocks the others.
data Options {
  production: cli.File,  // the production inventory
  standby: cli.File,     // the standby inventory
  tier: Tiers?,          // report only on the services of tiers 1 to N
  explain: Text?,        // end with why this service is blocked, or what takes its time
}

Options is cli.Cli {
  production as "PRODUCTION",
  standby as "STANDBY",
  tier as "--tier N",
  explain as "--explain SERVICE"
}

fn read_sites(options: Options) -> Sites {
  claim before Sites.new(given) {
    any inventory.read_production returned found { identical(found, given.production) }
      and any inventory.read_standby returned found { identical(found, given.standby) }
  }

  claim if succeeds {
    any Sites.new returned made { identical(made, result) }
  }

  production = inventory.read_production(io.read(options.production.path()))
  standby = inventory.read_standby(io.read(options.standby.path()))
  Sites.new(Inventories { production, standby })
}

fn report_error(exit_code: u8, message: Str) -> u8 {
  io.report(exit_code, "standby: {system.unquoted_line(message)}")
}

fn main() -> u8 {
  // Apart from --help, 0 means that the sites that were read have no trouble in the tiers that were
  // asked for and that their wiring reaches enough, and 1 means the opposite. Either way, every
  // reservation was kept, and every gap that's due was printed.
  claim cli.report called
    or result >= 2
    or any Assessment.new(assessed, pairing) returned found {
      any read_sites(asked) returned given {
        chosen = asked.tier else all_tiers
        identical(given, assessed)
          and reservations.are_kept(assessed, pairing)
          and (result == 0)
            == (found.has_no_trouble(assessed, chosen)
              and reach.is_enough(assessed, pairing, found.schedule))
          and io.printed() is some(output)
          and every gap in found.gaps {
            if report.is_due(assessed, chosen, gap) { report.shows(output, assessed, chosen, gap) }
          }
      }
    }

  options = cli.read<Options>("standby") catch e { return cli.report(e) }
  sites = read_sites(options) catch e {
    return report_error(2, match e {
      io.Error(error) => "{error.unquoted()}"
      Mistake(mistake) => {
        file = if mistake.site == :production { options.production } else { options.standby }
        "{file.text()}: {mistake.message}"
      }
    })
  }

  tiers = options.tier else all_tiers
  if tiers.count_left_out(sites) == sites.services.size {
    return report_error(2, "no service is chosen by --tier {tiers}")
  }

  var explained: ServiceId? = none
  if options.explain is some(name) {
    id = sites.find_service(name) else return report_error(2, "no service is named {name}")
    if not tiers.has(sites, id) {
      return report_error(2, "{sites.services[id].name} is left out by --tier {tiers}")
    }

    explained = id
  }

  plan = Plan.new(sites)
  assessment = Assessment.new(sites, plan.pairing)
  var text = report.full(sites, plan, assessment, tiers)
  spec full = text
  if explained is some(service) { text.add(report.explanation(sites, assessment, service)) }
  proof report.still_shows(full, text, sites, tiers)
  io.with_stdout(add => add(text)) catch e {
    return report_error(3, "the report is incomplete: {e.text()}")
  }

  if assessment.is_all_clear(sites, tiers) { 0 } else { 1 }
}
