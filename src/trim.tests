const byte_range = CodeRange { step: 10, lowest: -128, highest: 127 }

fn keep(code: Code) -> Advice { Advice { code, needs_new_crystal: false } }
fn worn_out(code: Code) -> Advice { Advice { code, needs_new_crystal: true } }

test "the nearest code is recommended" {
  expect byte_range.recommend(0) == keep(0)
  expect byte_range.recommend(24.999) == keep(2)
  expect byte_range.recommend(25.001) == keep(3)
  expect byte_range.recommend(-25.001) == keep(-3)
}

test "a tie goes to the code of smaller magnitude" {
  expect byte_range.recommend(5) == keep(0) and byte_range.recommend(-5) == keep(0)
  expect byte_range.recommend(35) == keep(3) and byte_range.recommend(-35) == keep(-3)
}

test "only a correction past an end needs a new crystal" {
  expect byte_range.recommend(1270) == keep(127)
  expect byte_range.recommend(1270.001) == worn_out(127)
  expect byte_range.recommend(-1280) == keep(-128)
  expect byte_range.recommend(-1280.001) == worn_out(-128)
  expect byte_range.recommend(Ppb.units(Int.min_value())) == worn_out(-128)
}

test "a range may leave out zero, or have one code" {
  expect CodeRange { step: 2, lowest: 10, highest: 20 }.recommend(0) == worn_out(10)
  expect CodeRange { step: 2, lowest: -20, highest: -10 }.recommend(0) == worn_out(-10)
  expect CodeRange { step: 2, lowest: 7, highest: 7 }.recommend(14) == keep(7)
}

test "headroom is counted to the nearer end" {
  expect byte_range.headroom(120) == 7 and byte_range.headroom(-120) == 8
  expect byte_range.headroom(127) == 0
}

test "a range's ends are in order, and within the whole frequency" {
  expect is_possible(1_000, -1_000_000, 1_000_000)
  expect not is_possible(1_000, -1_000_001, 0) and not is_possible(1_000, 0, 1_000_001)
  expect not is_possible(1, 1, 0)
}

test "the codes within a tolerance include those that are exactly at it" {
  expect byte_range.within(10, 70) == CodeRange { step: 10, lowest: -8, highest: -6 }
  expect byte_range.within(9.999, 70) == CodeRange { step: 10, lowest: -7, highest: -7 }
  expect byte_range.within(25, -1_275) == CodeRange { step: 10, lowest: 125, highest: 127 }
  expect byte_range.within(4.999, 75) is none and byte_range.within(12, 1_292.001) is none
}
