const byte_trim = Trim { step: 10, lowest: -128, highest: 127 }

fn keep(code: Code) -> Advice { Advice { code, needs_new_crystal: false } }
fn worn_out(code: Code) -> Advice { Advice { code, needs_new_crystal: true } }

test "the nearest code is recommended" {
  expect byte_trim.recommend(0) == keep(0)
  expect byte_trim.recommend(24.999) == keep(2)
  expect byte_trim.recommend(25.001) == keep(3)
  expect byte_trim.recommend(-25.001) == keep(-3)
}

test "a tie goes to the code of smaller magnitude" {
  expect byte_trim.recommend(5) == keep(0) and byte_trim.recommend(-5) == keep(0)
  expect byte_trim.recommend(35) == keep(3) and byte_trim.recommend(-35) == keep(-3)
}

test "only a correction past an end needs a new crystal" {
  expect byte_trim.recommend(1270) == keep(127)
  expect byte_trim.recommend(1270.001) == worn_out(127)
  expect byte_trim.recommend(-1280) == keep(-128)
  expect byte_trim.recommend(-1280.001) == worn_out(-128)
  expect byte_trim.recommend(Ppb.units(Int.min_value())) == worn_out(-128)
}

test "a range may leave out zero, or have one code" {
  expect Trim { step: 2, lowest: 10, highest: 20 }.recommend(0) == worn_out(10)
  expect Trim { step: 2, lowest: -20, highest: -10 }.recommend(0) == worn_out(-10)
  expect Trim { step: 2, lowest: 7, highest: 7 }.recommend(14) == keep(7)
}

test "headroom is counted to the nearer end" {
  expect byte_trim.headroom(120) == 7 and byte_trim.headroom(-120) == 8
  expect byte_trim.headroom(127) == 0
}

test "a trim's ends are in order, and within the whole frequency" {
  expect is_possible(1_000, -1_000_000, 1_000_000)
  expect not is_possible(1_000, -1_000_001, 0) and not is_possible(1_000, 0, 1_000_001)
  expect not is_possible(1, 1, 0)
}

test "the codes within a tolerance include those that are exactly at it" {
  expect byte_trim.within(10, 70) == Trim { step: 10, lowest: -8, highest: -6 }
  expect byte_trim.within(9.999, 70) == Trim { step: 10, lowest: -7, highest: -7 }
  expect byte_trim.within(25, -1_275) == Trim { step: 10, lowest: 125, highest: 127 }
  expect byte_trim.within(4.999, 75) is none and byte_trim.within(12, 1_292.001) is none
}
