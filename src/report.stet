// The text that level designers read.
import printf
import ./budget { Budget, Verdict, judge }
import ./heat_map
import ./neighborhood { Neighborhood }
import ./scan { Scan }
import ./survey { Survey }

pub data Request { neighborhood: Neighborhood, budget: Budget }

// Passes each line to `print`.
pub fn write<E>(scan: Scan, survey: Survey, request: Request, print: fn(Str) fails E) {
  print_all(heading(scan, request), print)
  print("")
  heat_map.draw(survey.readings, request.budget, print)
  print("")
  print(summary(survey, request.budget))
}

// Names come from the disk, so they may hold line breaks or a terminal's escape codes.
fn print_all<E>(lines: [Text], print: fn(Str) fails E) {
  for line in lines { print(printf.replace_control_chars(line)) }
}

fn heading(scan: Scan, request: Request) -> List<Text> {
  world = scan.world
  var total: i128 = 0
  for asset in world.assets { total += asset.length }

  squares = world.squares.size.with_noun("square", "squares")
  assets = world.assets.size.with_noun("distinct asset", "distinct assets")
  var lines: List<Text> = [
    "World:   {squares}, {assets}, {size(total)}",
    "Radius:  {request.neighborhood.radius} ({request.neighborhood.shape.name})",
    "Budget:  {exact_size(request.budget)}",
  ]

  if not scan.other_folders.is_empty() {
    lines.push("Folders that aren't squares: {scan.other_folders.join(", ")}")
  }

  lines
}

fn summary(survey: Survey, budget: Budget) -> Text {
  over = count(survey, budget, :over)
  unverified = count(survey, budget, :unverified)
  within = count(survey, budget, :within)
  "Spots: {over} over budget, {unverified} unverified, {within} within budget"
}

fn count(survey: Survey, budget: Budget, verdict: Verdict) -> Text {
  survey.readings.count(reading => judge(reading, budget) == verdict).with_commas()
}

fn size(bytes: i128) -> Text {
  if Int.of(bytes) is some(small) {
    printf.format_size(small, :binary)
  } else {
    "{bytes >> 60} EiB"
  }
}

// Rounding can hide the byte that breaks the budget.
fn exact_size(bytes: i128) -> Text {
  if bytes < 1024 { size(bytes) } else { "{size(bytes)} ({bytes.text().with_commas()} bytes)" }
}

expect exact_size(1023) == "1023 B"
expect exact_size(1536) == "1.5 KiB (1,536 bytes)"
expect exact_size(i128(Int.max_value()) * 2 + 2) == "16 EiB (18,446,744,073,709,551,616 bytes)"
