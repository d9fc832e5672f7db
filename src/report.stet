// The text that level designers read.
import printf
import ./budget { Budget, Verdict, judge }
import ./cuts { AreaPlan, Plan }
import ./heat_map
import ./neighborhood { Neighborhood }
import ./patch
import ./route
import ./scan { Scan }
import ./survey { Reading, Survey }
import ./world { Problem, World }
import ./worst

pub data Request {
  neighborhood: Neighborhood,
  budget: Budget,
  top: Size,            // how many spots and how many crossings to list
  assets: Size,         // how many assets to name under each
  ignored: List<Text>,  // the patterns, as they were given
}

// Passes each line to `print`.
pub fn write<E>(scan: Scan, survey: Survey, plan: Plan?, request: Request, print: fn(Str) fails E) {
  print_all(heading(scan, request), print)
  print("")
  heat_map.draw(survey.readings, request.budget, print)
  print("")
  print_section("Heaviest spots", heaviest_spots(scan.world, survey, request), print)
  print_section("Worst crossings", worst_crossings(scan.world, survey, request), print)
  if plan is some(cuts) and cuts.area_count > 0 {
    title = "Areas over budget: {cuts.area_count.with_commas()}"
    print_section(title, plan_lines(scan.world, cuts, request.budget), print)
  }

  print_section("Couldn't be measured", problem_lines(scan.world), print)
  print("Spots: {tally(survey.readings, request.budget)}")
}

fn print_section<E>(title: Str, lines: [Text], print: fn(Str) fails E) {
  if lines.is_empty() { return }

  print(title)
  print_all(lines, print)
  print("")
}

// Names come from the disk, so they may hold line breaks or a terminal's escape codes.
fn print_all<E>(lines: [Text], print: fn(Str) fails E) {
  for line in lines { print(printf.replace_control_chars(line)) }
}

fn heading(scan: Scan, request: Request) -> List<Text> {
  world = scan.world
  var total: i128 = 0
  for asset in world.assets { total += asset.length }

  squares = world.squares.size.with_noun("square", "squares")
  assets = world.assets.size.with_noun("distinct asset", "distinct assets")
  var lines: List<Text> = [
    "World:   {squares}, {assets}, {size(total)}",
    "Radius:  {request.neighborhood.radius} ({request.neighborhood.shape.name})",
    "Budget:  {exact_size(request.budget)}",
  ]

  if not request.ignored.is_empty() { lines.push("Ignored: {request.ignored.join(", ")}") }
  if not scan.other_folders.is_empty() {
    lines.push("Folders that aren't squares: {scan.other_folders.join(", ")}")
  }

  lines
}

fn heaviest_spots(world: World, survey: Survey, request: Request) -> List<Text> {
  rows = route.along(world, :rows)
  var lines = List<Text>()
  for reading in worst.spots(survey.readings, request.top) {
    total = exact_size(reading.bytes)
    lines.push("  {reading.spot.name()}: {total}, {standing(reading, request.budget)}")
    if request.assets == 0 { continue }

    assets = worst.assets_at(world, rows, request.neighborhood, reading.spot)
    lines.append(blame(world, assets, reading.bytes, request.assets))
  }

  lines
}

fn standing(reading: Reading, budget: Budget) -> Text {
  claim result.starts_with("within") == (reading.bytes <= budget and not reading.is_incomplete)
  claim result.starts_with("over") == (reading.bytes > budget)

  match judge(reading, budget) {
    :within => "within budget by {size(budget - reading.bytes)}"
    :unverified => "unverified"
    :over if reading.is_incomplete => "over budget by at least {size(reading.bytes - budget)}"
    :over => "over budget by {size(reading.bytes - budget)}"
  }
}

fn worst_crossings(world: World, survey: Survey, request: Request) -> List<Text> {
  rows = route.along(world, :rows)
  var lines = List<Text>()
  for crossing in worst.crossings(survey.crossings, request.top) {
    border = "{crossing.origin.name()} -> {crossing.destination.name()}"
    caveat = if crossing.is_incomplete { ", unverified" } else { "" }
    lines.push("  {border}: {exact_size(crossing.new_bytes)} to load{caveat}")
    if request.assets == 0 { continue }

    assets = worst.new_assets(world, rows, request.neighborhood, crossing)
    lines.append(blame(world, assets, crossing.new_bytes, request.assets))
  }

  lines
}

// Names the first `limit` of `assets`, whose lengths add up to `total`, and sums up the rest.
fn blame(world: World, assets: [Size], total: i128, limit: Size) -> List<Text> {
  if total == 0 { return [] }

  var lines = List<Text>(), rest = total
  for index in assets.first_items(limit) {
    asset = world.assets[index]
    lines.push(share(asset.length, total, asset.path))
    rest -= asset.length
  }

  if assets.size > limit {
    lines.push(share(rest, total, "({(assets.size - limit).with_commas()} more)"))
  }

  lines
}

fn share(bytes: i128, total: i128, label: Str) -> Text {
  percent = bytes.mul_div(100, total, :half_even) else panic("a share is part of a nonzero total")
  "{size(bytes).pad_start(14)} {percent.text().pad_start(3)}%  {label}"
}

fn plan_lines(world: World, plan: Plan, budget: Budget) -> List<Text> {
  var lines = plan.listed.flat_map(listed => area_lines(world, plan, listed, budget))
  lines.push("  World after all cuts: {tally(plan.after, budget)}")
  lines
}

fn area_lines(world: World, plan: Plan, listed: AreaPlan, budget: Budget) -> List<Text> {
  area = listed.area
  var lines: List<Text> = [
    "  {square_names(world, area.squares)}: {heaviest(plan.before[area.heaviest])}",
  ]
  for cut in listed.cuts {
    asset = world.assets[cut.asset]
    lines.push("    cut {exact_size(asset.length)}: {asset.path}, used by {cut.used_by.name()}")
  }

  if not listed.hopeless.is_empty() {
    lines.push("    kept assets alone are over budget at {square_names(world, listed.hopeless)}")
  }

  after = area.squares.map(i => plan.after[i])
  first = after.min_by(reading => worst.rank(reading)) else panic("an area has a spot")
  lines.push("    after: {tally(after, budget)}; {heaviest(first)}")
  lines
}

fn square_names(world: World, squares: [Size]) -> Text {
  patch.of(squares.map(i => world.squares[i].spot)).name()
}

fn heaviest(reading: Reading) -> Text {
  "heaviest {reading.spot.name()}, {exact_size(reading.bytes)}"
}

fn problems(world: World) -> List<Problem> {
  claim every folder in world.folders {
    every problem in folder.problems { result.has(problem) }
  }

  claim every i in 1..result.size { result[i - 1].path <= result[i].path }

  var found = Set<Problem>()
  for done, folder in world.folders {
    invariant every earlier in world.folders[..done] {
      every problem in earlier.problems { found.has(problem) }
    }

    // A square that's a broken link is found twice if another square links to the whole world.
    found.extend(folder.problems)
  }

  found.keys().sorted_by(problem => (problem.path[..], problem.reason[..]))
}

fn problem_lines(world: World) -> List<Text> {
  claim every folder in world.folders {
    every problem in folder.problems { result.has(problem_line(problem)) }
  }

  problems(world).map(problem => problem_line(problem))
}

fn problem_line(problem: Problem) -> Text { "  {problem.path}: {problem.reason}" }

fn tally(readings: [Reading], budget: Budget) -> Text {
  over = count(readings, budget, :over)
  unverified = count(readings, budget, :unverified)
  within = count(readings, budget, :within)
  "{over} over budget, {unverified} unverified, {within} within budget"
}

fn count(readings: [Reading], budget: Budget, verdict: Verdict) -> Text {
  readings.count(reading => judge(reading, budget) == verdict).with_commas()
}

fn size(bytes: i128) -> Text {
  if Int.of(bytes) is some(small) {
    printf.format_size(small, :binary)
  } else {
    "{bytes >> 60} EiB"
  }
}

// Rounding can hide the byte that breaks the budget.
fn exact_size(bytes: i128) -> Text {
  if bytes < 1024 { size(bytes) } else { "{size(bytes)} ({bytes.text().with_commas()} bytes)" }
}

expect exact_size(1023) == "1023 B"
expect exact_size(1536) == "1.5 KiB (1,536 bytes)"
expect exact_size(i128(Int.max_value()) * 2 + 2) == "16 EiB (18,446,744,073,709,551,616 bytes)"
