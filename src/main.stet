// heaviest-spot WORLD --radius N --budget SIZE
import cli
import io
import settings
import system
import ./budget { Budget, judge }
import ./changes { ChangeError }
import ./cuts
import ./findings { leads_to_problem }
import ./fresh_count { bytes_at }
import ./ignore { Patterns }
import ./keep { CantKeep }
import ./neighborhood { Neighborhood, Radius, Shape }
import ./report
import ./scan { Scan, ScanError }
import ./survey { Reading, Survey }
import ./world { OffTheMap }

// Finds where the assets loaded around the player exceed the memory budget. WORLD has a folder
// named X_Y for each map square. Exits with 0 if every spot is within budget, and with 1 if any is
// over or can't be verified.
data Options {
  world: cli.File,
  radius: Radius,          // how many squares are loaded on each side of the player
  budget: MemorySize,      // such as 512M or 1.5G, in powers of 1,024
  shape: Shape = :square,  // the shape of the loaded area
  top: Size = 5,           // how many spots, crossings and areas to list
  assets: Size = 3,        // how many assets to name under each spot and crossing
  ignore: List<Pattern>,   // leave out files with such a name, as in '*.psd'
  cuts: Size?,             // list the areas over budget, with up to N assets to cut in each
  keep: List<Text>,        // never cut this file, or what this folder reaches (relative to WORLD)
}
  where keep.is_empty() or cuts is not none, "--keep needs --cuts",
    ignore.all(pattern => not pattern.text().is_empty() and not pattern.text().has('/')),
    "--ignore takes a pattern for a file's name, which can't be empty or have a /"

Options is cli.Cli {
  world as "WORLD",
  radius as "-r --radius",
  budget as "-b --budget SIZE",
  shape as "--shape",
  ignore as "--ignore PATTERN",
  keep as "--keep PATH"
}

type Pattern = cli.AnyText  // It may start with a dash.

data MemorySize { bytes: Budget }

MemorySize is Shown {
  fn text(self) -> Text { "{@bytes}" }
}

MemorySize is FromText {
  misfit = "must be a size, such as 512M"

  fn read(text: Str) -> MemorySize? {
    MemorySize { bytes: try settings.SizeBase.binary.parse_size(text) }
  }
}

fn exit_code(readings: [Reading], budget: Budget) -> u8 {
  claim result <= 1
  claim (result == 0)
    == every reading in readings { reading.bytes <= budget and not reading.is_incomplete }

  if readings.all(reading => judge(reading, budget) == :within) { 0 } else { 1 }
}

// Prints the message on standard error, with any control characters escaped, and returns the code.
fn report_error(code: u8, message: Str) -> u8 {
  io.report(code, "heaviest-spot: {system.unquoted_line(message)}")
}

// No spot needs more than the budget, and no square leads to anything that couldn't be measured.
spec fn deserves_to_pass(scanned: Scan, options: Options) -> Bool {
  neighborhood = Neighborhood { radius: options.radius, shape: options.shape }
  every square in scanned.world.squares {
    bytes_at(scanned.world, neighborhood, square.spot) <= options.budget.bytes
      and not leads_to_problem(scanned.findings.sightings, square.spot)
  }
}

fn main() -> u8 {
  // Neither the survey nor planning cuts ever changes the world.
  claim never uses files except [files.read]
  claim never uses programs

  options = cli.read<Options>("heaviest-spot") catch e { return cli.report(e) }
  run(options)
}

fn run(options: Options) -> u8 {
  claim if result <= 1 {
    any scan.scan(_, _, _) returned scanned { (result == 0) == deserves_to_pass(scanned, options) }
  }

  ignored = options.ignore.map(pattern => pattern.text())
  scanned = scan.scan(options.world.path(), options.keep, Patterns.new(ignored)) catch e {
    return report_error(2, match e {
      io.Error(error) => error.unquoted()
      CantKeep(kept) => "--keep {kept.path}: {kept.reason}"
      ChangeError(:replaced(path)) => "{path}: changed during the survey"
      ChangeError(:kept_changed(problem)) => "{problem.path}: {problem.reason}"
      OffTheMap(square) => "{square.name}: a coordinate has to fit in 32 bits"
      ScanError(:no_squares) => "{options.world.text()}: no folder is named as a square, like 3_-4"
      ScanError(:same_square(first, second)) => "{first} and {second} name the same square"
    })
  }

  request = report.Request {
    neighborhood: Neighborhood { radius: options.radius, shape: options.shape },
    budget: options.budget.bytes,
    top: options.top,
    assets: options.assets,
    ignored,
  }

  found = survey.survey(scanned.world, request.neighborhood)
  plan = plan_cuts(scanned, found, request, options.cuts)
  io.with_stdout(
    add => report.write(scanned, found, plan, request, line => add("{line}\n"))
  ) catch e {
    return report_error(3, "the output is incomplete: {e.unquoted()}")
  }

  proof readings_decide(scanned, options, found)
  exit_code(found.readings, request.budget)
}

// Returns none unless cuts were asked for.
fn plan_cuts(scanned: Scan, found: Survey, request: report.Request, count: Size?) -> cuts.Plan? {
  proved require found.is_exact(scanned.world, request.neighborhood)
  claim (result is none) == (count is none)
  claim if result is some(plan) {
    plan.foretells(scanned.world, request.neighborhood)
      and cuts.spares(plan.listed, scanned.kept)
      and cuts.cuts_nothing_twice(plan.listed)
      and cuts.needs_every_cut(
        plan.listed, scanned.world, request.neighborhood, request.budget, plan.after,
      )
  }

  cuts.plan(scanned.world, found, cuts.Goal {
    neighborhood: request.neighborhood,
    budget: request.budget,
    top: request.top,
    cuts: try count,
    kept: scanned.kept,
  })
}

proof fn readings_decide(scanned: Scan, options: Options, found: Survey) {
  require scanned.findings.match_world(scanned.world)
  require found.is_exact(scanned.world, Neighborhood {
    radius: options.radius,
    shape: options.shape,
  })

  require every square in scanned.world.squares { found.has_reading(square.spot) }
  require every reading in found.readings {
    any square in scanned.world.squares { square.spot == reading.spot }
  }

  claim deserves_to_pass(scanned, options) == every reading in found.readings {
    reading.bytes <= options.budget.bytes and not reading.is_incomplete
  }
}
