// Every spot's total as assets are cut. Only these numbers change, and never the world.
import ./fresh_count { asset_length, bytes_among, is_in, is_loaded_at, problem_at, reaches_asset }
import ./nearby
import ./neighborhood { Neighborhood }
import ./route { Stop, is_route }
import ./survey { Reading, Survey }
import ./users { Users }
import ./world { Spot, World }

part proofs/ledger

// Every call on a Ledger has to be given the world that it was made for.
pub type Ledger {
  pub readonly neighborhood: Neighborhood,
  pub readonly readings: List<Reading>,  // by square
  pub readonly gone: Set<Size>,          // the assets that have been cut
  rows: List<Stop>,
  users: Users,
}

// Each total is a fresh count of the assets that haven't been cut, and no problem has been mended.
pub spec fn Ledger.is_exact(self, world: World) -> Bool {
  @readings.size == world.squares.size and every i, reading in @readings {
    reading.spot == world.squares[i].spot
      and reading.bytes
        == bytes_among(world, @neighborhood, reading.spot, asset => not is_in(@gone, asset))
      and reading.is_incomplete == problem_at(world, @neighborhood, reading.spot)
  }
}

pub spec fn Ledger.is_in_step(self, world: World) -> Bool {
  @is_exact(world) and is_route(@rows, world, :rows) and @users.is_for(world)
}

// With a cut asset put back, some spot that loads it would be over budget.
pub spec fn has_to_go(
  world: World,
  neighborhood: Neighborhood,
  budget: Int,
  readings: [Reading],
  asset: Int,
) -> Bool {
  any reading in readings {
    is_loaded_at(world, neighborhood, reading.spot, asset)
      and reading.bytes + asset_length(world, asset) > budget
  }
}

// No total has fallen, and any that has risen is within the budget.
pub spec fn only_fills_room(before: [Reading], after: [Reading], budget: Int) -> Bool {
  after.size == before.size and every i, reading in after {
    reading.spot == before[i].spot
      and (reading.bytes == before[i].bytes or before[i].bytes < reading.bytes <= budget)
  }
}

pub fn Ledger.new(world: World, neighborhood: Neighborhood, survey: Survey) -> Ledger {
  proved require survey.is_exact(world, neighborhood)
  claim result.is_in_step(world) and result.gone.is_empty() and result.neighborhood == neighborhood
  claim every reading in result.readings { reading.is_exact(world, neighborhood) }

  Ledger {
    neighborhood,
    readings: survey.by_square(world),
    gone: Set(),
    rows: route.along(world, :rows),
    users: Users.new(world),
  }
}

// Returns the assets that are still loaded at a square.
pub fn Ledger.assets_at(self, world: World, square: Size) -> List<Size> {
  proved require @is_in_step(world)
  claim square < world.squares.size and every asset: Size {
    result.has(asset)
      == (is_loaded_at(world, @neighborhood, world.squares[square].spot, asset)
        and not @gone.has(asset))
  }

  loaded = nearby.loaded_assets(world, @rows, @neighborhood, world.squares[square].spot)
  loaded.keys().filter(asset => not @gone.has(asset))
}

// Takes the asset off every spot that loads it, and returns the squares that used it.
pub fn Ledger.cut(edit self, world: World, asset: Size) -> Set<Size> {
  proved require @is_in_step(world), not @gone.has(asset)
  claim @is_in_step(world) and @neighborhood == old @neighborhood
  claim every i, reading in @readings { reading.bytes <= (old @readings)[i].bytes }
  claim every other: Size {
    @gone.has(other) == (other == asset or (old @gone).has(other))
  }

  claim every i in result { i < world.squares.size }
  claim every i, square in world.squares { result.has(i) == reaches_asset(world, square, asset) }

  used_by = @users.of(proof_only(world), asset)
  @set_gone(world, asset, @squares_loading(world, proof_only(asset), used_by), true)
  used_by
}

// Undoes a cut, unless a spot that loads the asset would then be over budget.
pub fn Ledger.put_back_if_it_fits(edit self, world: World, asset: Size, budget: Int) {
  proved require @is_in_step(world), @gone.has(asset)
  claim @is_in_step(world) and @neighborhood == old @neighborhood
  claim every other: Size { other == asset or @gone.has(other) == (old @gone).has(other) }
  claim @gone.has(asset) == has_to_go(world, @neighborhood, budget, old @readings, asset)
  claim only_fills_room(old @readings, @readings, budget)

  squares = @squares_loading(world, proof_only(asset), @users.of(proof_only(world), asset))
  if squares.any(i => @readings[i].bytes + world.assets[asset].length > budget) { return }
  @set_gone(world, asset, squares, false)
}

spec fn are_squares_loading(
  squares: Set<Size>,
  world: World,
  neighborhood: Neighborhood,
  asset: Int,
) -> Bool {
  every i in squares { i < world.squares.size } and every i, square in world.squares {
    squares.has(i) == is_loaded_at(world, neighborhood, square.spot, asset)
  }
}

// Returns the squares at which the asset is loaded. `used_by` has those that reach it.
fn Ledger.squares_loading(
  self,
  world: World,
  asset: ProofOnly<Size>,
  used_by: Set<Size>,
) -> Set<Size> {
  proved require @is_in_step(world), every i in used_by { i < world.squares.size }
  proved require every i, square in world.squares {
    used_by.has(i) == reaches_asset(world, square, asset)
  }

  claim are_squares_loading(result, world, @neighborhood, asset)

  nearby.squares_near_any(@rows, @neighborhood, used_by, world)
}

fn Ledger.set_gone(edit self, world: World, asset: Size, squares: Set<Size>, is_gone: Bool) {
  proved require @is_in_step(world), asset < world.assets.size, @gone.has(asset) != is_gone
  proved require are_squares_loading(squares, world, @neighborhood, asset)
  claim @is_in_step(world) and @neighborhood == old @neighborhood
  claim every other: Size {
    @gone.has(other) == if other == asset { is_gone } else { (old @gone).has(other) }
  }

  claim every i, reading in @readings {
    length = if squares.has(i) { asset_length(world, asset) } else { 0 }
    reading.bytes == (old @readings)[i].bytes + if is_gone { -length } else { length }
  }

  change = if is_gone { -world.assets[asset].length } else { world.assets[asset].length }
  for square in squares {
    invariant @readings.size == old @readings.size and every i, reading in @readings {
      before = (old @readings)[i]
      reading.spot == before.spot
        and reading.is_incomplete == before.is_incomplete
        and reading.bytes
          == before.bytes + if squares.has(i) and not _rest.has(i) { change } else { 0 }
    }

    @readings[square].bytes += change
  }

  spec was_gone = @gone
  if is_gone { _ = @gone.add(asset) } else { _ = @gone.swap_remove(asset) }
  prove every square in world.squares {
    bytes_among(world, @neighborhood, square.spot, other => not is_in(@gone, other))
      == bytes_among(world, @neighborhood, square.spot, other => not is_in(was_gone, other))
        + if is_loaded_at(world, @neighborhood, square.spot, asset) { change } else { 0 }
  } by {
    if is_gone {
      one_less(world, @neighborhood, square.spot, was_gone, @gone, asset)
    } else {
      one_less(world, @neighborhood, square.spot, @gone, was_gone, asset)
    }
  }
}
