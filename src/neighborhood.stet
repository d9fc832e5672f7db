// Which squares the game loads around the player.
import ./fresh_count { is_near, is_within }
import ./world { Spot }

// The upper limit is the largest whose square fits in an Int.
pub type Radius = Int where 0 <= it <= 3_037_000_499

pub type Shape = square | circle

pub data Neighborhood { radius: Radius, shape: Shape }

// Whether the square at `other` is loaded while the player is at `center`.
pub fn Neighborhood.covers(self, center: Spot, other: Spot) -> Bool {
  claim result == is_near(self, center, other)

  dx = (other.x - center.x).abs()
  dy = (other.y - center.y).abs()
  if dx > @radius or dy > @radius { return false }

  match @shape {
    :square => true
    :circle => dx * dx <= @radius * @radius - dy * dy
  }
}

// How far the neighborhood extends either way, in a row or column that's `offset` from the
// player's.
pub fn Neighborhood.half_width(self, offset: Int) -> Int {
  require -@radius <= offset <= @radius
  claim result >= 0
  claim every along: Int {
    is_within(self, along, offset) == (-result <= along <= result)
  }

  match @shape {
    :square => @radius
    :circle => (@radius * @radius - offset * offset).isqrt()
  }
}
