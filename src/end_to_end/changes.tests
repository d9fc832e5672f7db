// Worlds that change while they're being surveyed.
import file_details
import io
import sim
import server/scenarios { CommandResult, run_command }
import ../main { section, with_world }
import ../trees { finish_saving, make_tree, save, start_saving }

// Runs the command again and again on a new machine, and makes the change just before its first
// file operation, then its second, and so on. `check` gets each of those results. Returns that of
// the last run, which ended before the change could be made.
fn change_at_every_moment(
  command: Str,
  set_up: fn(),
  change: concurrent fn(),
  check: fn(CommandResult),
) -> CommandResult {
  var operation = 0, undisturbed: CommandResult? = none
  loop {
    operation += 1
    with_world([], () => {
      set_up()
      (result, changed) =
        sim.pause_at_file_operation(operation, 1m, () => run_command(command), _ => change())
      if changed is none { undisturbed = result } else { check(result) }
    })

    if undisturbed is some(result) {
      expect operation > 1
      return result
    }
  }
}

// Runs the command once, on a new machine.
fn result_of(command: Str, set_up: fn()) -> CommandResult {
  var result = CommandResult {}
  with_world([], () => {
    set_up()
    result = run_command(command)
  })

  result
}

fn warns_of_change(result: CommandResult) -> Bool {
  match result.exit_code {
    1 => section(result, "Couldn't be measured").any(line => line.ends_with("during the survey"))
    2 => result.stdout == "" and result.stderr.ends_with("during the survey\n")
    else => false
  }
}

// Ways in which a build might publish v2 while the world is being surveyed.
type Update = repoint_link | swap_folders | repoint_world

fn repoint(link: Path, target: Path) {
  io.remove(link)
  file_details.make_symlink(target, link)
}

fn publish(update: Update) {
  match update {
    :repoint_link => repoint("one/current", "v2")
    :swap_folders => {
      io.rename("one/v1", "one/retired")
      io.rename("one/v2", "one/v1")
      repoint("one/stable", "retired")
    }
    :repoint_world => repoint("w", "two")
  }
}

// Before and after each update, some square loads an asset that's over the budget.
const worlds_being_published: List<Str> = [
  "w -> one",
  "one/v1/big 50",
  "one/v2/small 1",
  "one/current -> v1",
  "one/stable -> v1",
  "one/0_0/",
  "one/1_1/pack -> ../current",
  "one/9_9/deep/down/pack -> ../../../stable",
  "two/0_0/big 50",
]

test "switching two folders at any moment can't pass a world that's over budget" with scenarios {
  update = each(Update.all)
  undisturbed = change_at_every_moment(
    "w -r 0 -b 10",
    () => make_tree(worlds_being_published),
    () => publish(update),
    result => { expect result.exit_code == 1 },
  )
  expect undisturbed.exit_code == 1
}

// Saves the files at each moment of the command in turn, and then holds it up for `stall`.
fn expect_saves_fool_nobody(
  tree: [Str],
  command: Str,
  saved: [Str],
  expected_line: Str,
  stall: Duration = 0s,
) {
  right = result_of(command, () => make_tree(tree))
  expect right.stdout.contains(expected_line) and not warns_of_change(right)

  undisturbed = change_at_every_moment(
    command,
    () => make_tree(tree),
    () => {
      for path in saved { save(path) }
      scenarios.wait(stall)
    },
    result => { expect result == right or warns_of_change(result) },
  )
  expect undisturbed == right
}

test "two assets that are saved during the survey don't count as one" with scenarios {
  expect_saves_fool_nobody(
    ["w/10_0/castle 1000", "w/9_0/market 1000"],
    "w -r 1 -b 1500",
    ["w/10_0/castle", "w/9_0/market"],
    "Spots: 2 over budget",
  )
}

test "a shared asset that's saved during the survey doesn't count as two" with scenarios {
  expect_saves_fool_nobody(
    ["w/shared/oak 1000", "w/10_0/oak -> ../shared/oak", "w/9_0/deep/oak -> ../../shared/oak"],
    "w -r 1 -b 1500",
    ["w/shared/oak"],
    "Spots: 0 over budget",
  )
}

test "a kept asset that's saved during the survey isn't cut" with scenarios {
  expect_saves_fool_nobody(
    ["w/9_9/art/hero 400", "w/9_9/rock 500", "w/story/hero -> ../9_9/art/hero"],
    "w -r 0 -b 600 --cuts 1 --keep {each("9_9/art/hero", "9_9/art", "story")}",
    ["w/9_9/art/hero"],
    "cut 500 B: 9_9/rock",
  )
}

// After the stall, the folder's new stamp is old enough to be relied on. So if it were taken after
// the listing, it would vouch for names that were read before the save.
test "a save is noticed even if the survey stalls while it's listing that folder" with scenarios {
  expect_saves_fool_nobody(
    ["w/9_9/art/hero 400", "w/9_9/rock 500"],
    "w -r 0 -b 600 --cuts 1 --keep 9_9/art",
    ["w/9_9/art/hero"],
    "cut 500 B: 9_9/rock",
    stall: 10s,
  )
}

test "a file that's named as a square isn't cut if it's saved during the survey" with scenarios {
  expect_saves_fool_nobody(
    ["w/9_9/hero 400", "w/9_9/rock 500", "w/5_5 -> 9_9/hero"],
    "w -r 0 -b 600 --cuts 1",
    ["w/9_9/hero"],
    "cut 500 B: 9_9/rock",
  )
}

// A generated world has three assets, anywhere in these folders. The first three are squares.
const busy_folders: List<Str> = ["w/0_0", "w/1_0", "w/2_0", "w/0_0/deep", "w/pack", "w/shared"]

type BusyFolder = Int where 0 <= it < 6
type BusyAsset = Int where 0 <= it < 3
type BusyLink = soft(BusyAsset) | hard(BusyAsset) | folder(BusyFolder)

data BusyWorld {
  homes: [BusyFolder; 3],
  links: [BusyLink; 6],  // one in each folder
  first_saved: BusyAsset,
  timing: Timing,
  is_old: Bool,  // A new world is checked in another way.
}

// How much of each save happens during the survey.
type Timing = whole | only_the_copy | only_the_rename

fn BusyWorld.path(self, asset: Int) -> Text { "/here/{busy_folders[@homes[asset]]}/asset{asset}" }

fn BusyWorld.saved_paths(self) -> List<Text> {
  List.filled_by(3, i => @path((@first_saved + i) % 3))
}

// Makes the world as it is when the survey starts.
fn BusyWorld.make(self) {
  for asset in 0..3 { make_tree(["{@path(asset)} {100 << asset}"]) }
  for i, link in @links {
    target = match link {
      :soft(asset) => "-> {@path(asset)}"
      :hard(asset) => "= {@path(asset)}"
      :folder(folder) => "-> /here/{busy_folders[folder]}"
    }

    make_tree(["{busy_folders[i]}/link {target}"])
  }

  if @timing == :only_the_rename {
    for path in @saved_paths() { start_saving(path) }
  }

  if @is_old { scenarios.wait(1m) }
}

// Does the part of each save that happens during the survey.
fn BusyWorld.save_all(self) {
  for path in @saved_paths() {
    if @timing != :only_the_rename { start_saving(path) }
    if @timing != :only_the_copy { finish_saving(path) }
  }
}

// Saves every asset, at each moment of the command in turn. Unless it warns, the report has to be
// the one on the world before the saves, or the one after.
fn expect_report_or_warning(world: BusyWorld, command: Str) {
  before = result_of(command, () => world.make())
  after = result_of(command, () => {
    world.make()
    world.save_all()
  })

  undisturbed = change_at_every_moment(
    command,
    () => world.make(),
    () => world.save_all(),
    result => {
      expect result == before or result == after or warns_of_change(result)
    },
  )
  expect undisturbed == before and not warns_of_change(undisturbed)
}

test "no save gives a wrong report without a warning" (world: BusyWorld) with scenarios {
  expect_report_or_warning(world, "w -r 1 -b 500 --assets 9")
}

type ToKeep = asset(BusyAsset) | folder(BusyFolder) | link_in(BusyFolder)

// The plans before and after the saves spare what's kept, so a report that's one of them does too.
test "no save changes which assets are spared" (world: BusyWorld, to_keep: ToKeep) with scenarios {
  kept = match to_keep {
    :asset(asset) => world.path(asset)
    :folder(folder) => "/here/{busy_folders[folder]}"
    :link_in(folder) => "/here/{busy_folders[folder]}/link"
  }

  expect_report_or_warning(world, "w -r 1 -b 50 --cuts 9 --keep {kept}")
}
