// Every spot's total as assets are cut. Only these numbers change, and never the world.
import ./lines { Stop }
import ./neighborhood { Neighborhood }
import ./survey { Reading, Survey }
import ./users { Users }
import ./world { World }
import ./worst

// Every call on a Ledger has to be given the world that it was made for.
pub type Ledger {
  pub readonly neighborhood: Neighborhood,
  pub readonly readings: List<Reading>,  // by square
  pub readonly gone: Set<Size>,          // the assets that have been cut
  rows: List<Stop>,
  users: Users,
}

pub fn Ledger.new(world: World, neighborhood: Neighborhood, survey: Survey) -> Ledger {
  Ledger {
    neighborhood,
    readings: survey.by_square(world),
    gone: Set(),
    rows: lines.route(world, :rows),
    users: Users.new(world),
  }
}

// Returns the assets that are still loaded at a square.
pub fn Ledger.assets_at(self, world: World, square: Size) -> List<Size> {
  loaded = worst.loaded_assets(world, @rows, @neighborhood, world.squares[square].spot)
  loaded.keys().filter(asset => not @gone.has(asset))
}

// Takes the asset off every spot that loads it, and returns the squares that used it.
pub fn Ledger.cut(edit self, world: World, asset: Size) -> Set<Size> {
  squares = @users.of(asset)
  for square in lines.squares_near_any(@rows, @neighborhood, squares, world) {
    @readings[square].bytes -= world.assets[asset].length
  }

  _ = @gone.add(asset)
  squares
}
