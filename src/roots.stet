// Exact square roots of numbers that may be too large for `isqrt`.

pub fn root_down(square: i128) -> Size {
  require square >= 0
  claim result * result <= square < (result + 1) * (result + 1)

  // A float's root is close, but may be on either side.
  var root: Size = F64(square).sqrt().to_int() else panic("the root fits in an Int")
  while i128(root) * root > square { root -= 1 }
  while i128(root + 1) * (root + 1) <= square { root += 1 }
  root
}

pub fn root_up(square: i128) -> Size {
  require square >= 0
  claim square <= result * result and (result == 0 or (result - 1) * (result - 1) < square)

  root = root_down(square)
  if i128(root) * root < square { root + 1 } else { root }
}
