import ./hours { Hours }

// Rounds to a whole percentage, but never onto 0, 50 or 100, since those mean something here. Work
// that's marked fragile mustn't read "50%", and work that someone still covers mustn't read "100%".
pub fn percent(part: Hours, whole: Hours) -> Text {
  spec is_a_share = 0 <= part <= whole and whole > 0
  claim if is_a_share { (result == "0%") == (part == 0) }
  claim if is_a_share { (result == "50%") == (part.units * 2 == whole.units) }
  claim if is_a_share { (result == "100%") == (part == whole) }
  claim if is_a_share { is_true_of(result, part.units, whole.units) }

  if whole <= 0 { return "0%" }
  (hundredfold, total) = (part.units * 100, whole.units)
  rounded = (hundredfold * 2 + total) / (total * 2)
  if rounded is not 0 | 50 | 100 or hundredfold == rounded * total { return "{rounded}%" }
  match rounded {
    0 => "under 1%"
    100 => "over 99%"
    else => if part * 2 > whole { "over 50%" } else { "under 50%" }
  }
}

// A number is within half a point of the share, and words say which side of a landmark it's on.
spec fn is_true_of(shown: Str, part: Int, whole: Int) -> Bool {
  (shown == "under 1%" and 0 < part * 200 < whole)
    or (shown == "under 50%" and 99 * whole <= part * 200 < 100 * whole)
    or (shown == "over 50%" and 100 * whole < part * 200 < 101 * whole)
    or (shown == "over 99%" and 199 * whole <= part * 200 < 200 * whole)
    or any n in 0..=100 {
      shown == "{n}%" and (2 * n - 1) * whole <= part * 200 < (2 * n + 1) * whole
    }
}

expect percent(1, 3) == "33%" and percent(2, 3) == "67%" and percent(0, 0) == "0%"
expect percent(0, 8) == "0%" and percent(4, 8) == "50%" and percent(8, 8) == "100%"
expect percent(50.2, 100) == "over 50%" and percent(49.8, 100) == "under 50%"
expect percent(0.2, 100) == "under 1%" and percent(99.8, 100) == "over 99%"
