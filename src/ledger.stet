// Every spot's total as assets are cut. Only these numbers change, and never the world.
import ./fresh_count { asset_length, bytes_among, is_in, is_needed, problem_at, reaches_asset }
import ./lines { Stop, is_route }
import ./neighborhood { Neighborhood }
import ./survey { Reading, Survey }
import ./users { Users }
import ./world { Spot, World }
import ./worst

part proofs/ledger

// Every call on a Ledger has to be given the world that it was made for.
pub type Ledger {
  pub readonly neighborhood: Neighborhood,
  pub readonly readings: List<Reading>,  // by square
  pub readonly gone: Set<Size>,          // the assets that have been cut
  rows: List<Stop>,
  users: Users,
}

// Each total is a fresh count of the assets that haven't been cut, and no problem has been mended.
pub spec fn Ledger.is_exact(self, world: World) -> Bool {
  @readings.size == world.squares.size and every i, reading in @readings {
    reading.spot == world.squares[i].spot
      and reading.bytes
        == bytes_among(world, @neighborhood, reading.spot, asset => not is_in(@gone, asset))
      and reading.is_incomplete == problem_at(world, @neighborhood, reading.spot)
  }
}

pub spec fn Ledger.is_in_step(self, world: World) -> Bool {
  @is_exact(world) and is_route(@rows, world, :rows) and @users.is_for(world)
}

pub fn Ledger.new(world: World, neighborhood: Neighborhood, survey: Survey) -> Ledger {
  proved require survey.is_exact(world, neighborhood)
  claim result.is_in_step(world) and result.gone.is_empty() and result.neighborhood == neighborhood
  claim every reading in result.readings { reading.is_exact(world, neighborhood) }

  Ledger {
    neighborhood,
    readings: survey.by_square(world),
    gone: Set(),
    rows: lines.route(world, :rows),
    users: Users.new(world),
  }
}

// Returns the assets that are still loaded at a square.
pub fn Ledger.assets_at(self, world: World, square: Size) -> List<Size> {
  proved require @is_in_step(world)
  claim square < world.squares.size and every asset: Size {
    result.has(asset)
      == (is_needed(world, @neighborhood, world.squares[square].spot, asset)
        and not @gone.has(asset))
  }

  loaded = worst.loaded_assets(world, @rows, @neighborhood, world.squares[square].spot)
  loaded.keys().filter(asset => not @gone.has(asset))
}

// Takes the asset off every spot that loads it, and returns the squares that used it.
pub fn Ledger.cut(edit self, world: World, asset: Size) -> Set<Size> {
  proved require @is_in_step(world), not @gone.has(asset)
  claim @is_in_step(world) and @neighborhood == old @neighborhood
  claim every i, reading in @readings { reading.bytes <= (old @readings)[i].bytes }
  claim every other: Size {
    @gone.has(other) == (other == asset or (old @gone).has(other))
  }

  claim every i in result { i < world.squares.size }
  claim every i, square in world.squares { result.has(i) == reaches_asset(world, square, asset) }

  squares = @users.of(proof_only(world), asset)
  spots = lines.squares_near_any(@rows, @neighborhood, squares, world)
  prove every i, square in world.squares {
    spots.has(i) == is_needed(world, @neighborhood, square.spot, asset)
  }

  for spot in spots {
    invariant @readings.size == old @readings.size and every i, reading in @readings {
      before = (old @readings)[i]
      reading.spot == before.spot
        and reading.is_incomplete == before.is_incomplete
        and reading.bytes
          == before.bytes
            - if spots.has(i) and not _rest.has(i) { asset_length(world, asset) } else { 0 }
    }

    @readings[spot].bytes -= world.assets[asset].length
  }

  spec was_gone = @gone
  _ = @gone.add(asset)
  prove every square in world.squares {
    bytes_among(world, @neighborhood, square.spot, other => not is_in(@gone, other))
      == bytes_among(world, @neighborhood, square.spot, other => not is_in(was_gone, other))
        - if is_needed(world, @neighborhood, square.spot, asset) {
          asset_length(world, asset)
        } else {
          0
        }
  } by {
    one_less(world, @neighborhood, square.spot, was_gone, @gone, asset)
  }

  squares
}
