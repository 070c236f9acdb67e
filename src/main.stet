// The command line. This is the only module that reads files or prints.
import cli
import io
import system
import unicode
import ./assignments
import ./comparison
import ./decisions
import ./dispatch
import ./meters { Meters }
import ./network
import ./reports { Report }
import ./roads { Roads }
import ./rows { BadInput }
import ./town
import ./verdicts { Limits, Verdict }

// Works out whose road each pothole report is on.
type Command =
  | assign(Inputs)              // print each report's owner, as CSV
  | dispatch(Inputs, Dispatch)  // print each crew's jobs, as CSV
  | compare(Inputs)             // list the reports that the midpoint lookup sent to the wrong crew
  | town_roads(TownRoads)       // print a made-up town's roads file
  | town_reports(TownReports)   // print a reports file for that town

type Distance = Meters where 0 <= it <= 10_000_000

data Inputs {
  roads: cli.File,
  reports: cli.File,
  reach: Distance = 25,  // a report farther than this from any pavement is off the network
  // review if another owner's road is at most this (or 2 cm) farther, for a report with no accuracy
  margin: Distance = 3,
  bridge_margin: Distance = 5,  // add this to the margin beside a bridge
}

data Dispatch {
  decisions: cli.File?,   // reviewers' answers, as CSV with the columns report and owner
  radius: Distance = 10,  // a report joins its owner's nearest job, if that's at most this far away
  owner: Text?,           // print only this owner's jobs
}

data TownRoads {
  side: town.Side = 1,  // make the town N districts wide and N high
}

data TownReports {
  side: town.Side = 1,  // the same as for town-roads
  count: Size = 40,     // make N reports
  seed: Int = 1,        // the same seed gives the same reports
}

Command is cli.Cli

Inputs is cli.Cli {
  roads as "ROADS",
  reports as "REPORTS",
  reach as "--reach METERS",
  margin as "--margin METERS",
  bridge_margin as "--bridge-margin METERS"
}

Dispatch is cli.Cli {
  decisions as "--decisions FILE", radius as "--radius METERS", owner as "--owner NAME"
}

data Failure { exit_code: u8, message: Text }

fn load<T: Owned>(file: cli.File, parse: fn(Str) -> T fails BadInput) -> T {
  text = io.read_text(file.path()) catch e { fail Failure { exit_code: 2, message: "{e}" } }
  parse(text) catch e {
    fail Failure { exit_code: 1, message: "{file}: line {e.line}: {e.message}" }
  }
}

fn Inputs.route(self, map: Roads, filed: [Report]) -> List<Verdict> {
  limits = Limits {
    reach: @reach.units,
    margin: max(@margin.units, verdicts.least_margin),
    bridge_margin: @bridge_margin.units,
  }

  network.route(map.flat_map(road => road.segments), filed, limits)
}

fn Inputs.load(self) -> (Roads, List<Report>) {
  (load(@roads, roads.read), load(@reports, reports.read))
}

fn assign(inputs: Inputs) -> Text {
  (map, filed) = inputs.load()
  assignments.to_csv(filed, inputs.route(map, filed))
}

fn list_jobs(inputs: Inputs, options: Dispatch) -> Text {
  (map, filed) = inputs.load()
  crew = options.owner.map(name => unicode.trim(name))
  if crew is some(name) and not roads.owners(map).has(name) {
    fail Failure { exit_code: 2, message: "{inputs.roads}: no road's owner is {name}" }
  }

  var outcomes = inputs.route(map, filed)
  if options.decisions is some(file) {
    outcomes = load(file, text => decisions.apply(text, roads.owners(map), filed, outcomes))
  }

  var entries = dispatch.full_list(filed, outcomes, options.radius.units)
  if crew is not none {
    entries.retain(entry => outcomes[entry.first].owner() == crew)
  }

  dispatch.to_csv(entries, filed, outcomes)
}

fn compare(inputs: Inputs) -> Text {
  (map, filed) = inputs.load()
  sent = comparison.old_choices(map, filed)
  comparison.to_text(comparison.cases(filed, sent, inputs.route(map, filed)))
}

fn run(command: Command, print: fn([u8]) fails io.Error) {
  match command {
    :assign(inputs) => print(assign(inputs))
    :dispatch(inputs, options) => print(list_jobs(inputs, options))
    :compare(inputs) => print(compare(inputs))
    :town_roads(options) => town.write_roads(options.side, part => print(part))
    :town_reports(options) =>
      town.write_reports(options.side, options.count, options.seed, part => print(part))
  }
}

fn main() -> u8 {
  command = cli.read<Command>("potholes", reject_repeats: true) catch e { return cli.report(e) }
  io.with_stdout(print => run(command, print)) catch e {
    return match e {
      Failure(bad) => io.report(bad.exit_code, "potholes: {system.unquoted_line(bad.message)}")
      io.Error(lost) => io.report(3, "potholes: the output is incomplete: {lost}")
    }
  }

  0
}
