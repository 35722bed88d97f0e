// standby PRODUCTION STANDBY
import cli

// Reports which services could start at the standby site, and what blocks the others.
data Options {
  production: cli.File,  // the production inventory
  standby: cli.File,     // the standby inventory
}

Options is cli.Cli { production as "PRODUCTION", standby as "STANDBY" }

fn main() -> u8 {
  _ = cli.read<Options>("standby") catch e { return cli.report(e) }
  0
}
