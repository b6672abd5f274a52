// These tests call the real Rust code.

test "a note goes halfway between its neighbors, or a fixed step past an end" {
  expect OldApp.position(none, none) == 1024.0
  expect OldApp.position(1024.0, 2048.0) == 1536.0
  expect OldApp.position(1536.0, none) == 2560.0
  expect OldApp.position(none, 512.0) == -512.0
}

test "a gap of one step has room for 52 halvings" {
  var next: Position = 2048.0
  for _ in 0..52 {
    next = OldApp.position(1024.0, next)
    expect next > 1024.0
  }

  expect OldApp.position(1024.0, next) == 1024.0
}

test "huge positions swallow the step, and overflow the midpoint" {
  expect OldApp.position(1e20, none) == 1e20
  expect OldApp.position(1e308, 1.5e308) == F64.infinity()
}
