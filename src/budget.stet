// Judges a reading against the memory budget.
import ./survey { Reading }
import ./world { Spot }

pub type Budget = Int where 0 <= it

// A spot is unverified if what could be measured fits, but something couldn't be.
pub type Verdict = within | unverified | over

pub fn judge(reading: Reading, budget: Budget) -> Verdict {
  // Whatever the measured part comes to, a neighborhood with a broken link doesn't pass.
  claim if reading.is_incomplete { result != :within }
  claim (result == :over) == (reading.bytes > budget)
  claim if not reading.is_incomplete { result != :unverified }

  if reading.bytes > budget { :over } else if reading.is_incomplete { :unverified } else { :within }
}

test "a total that equals the budget fits, unless it's incomplete" {
  reading = Reading { spot: Spot { x: 0, y: 0 }, bytes: 100, is_incomplete: false }
  expect judge(reading, 100) == :within
  expect judge(reading, 99) == :over
  expect judge(Reading { ..reading, is_incomplete: true }, 100) == :unverified
  expect judge(Reading { ..reading, is_incomplete: true }, 99) == :over
}
