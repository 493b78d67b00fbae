import ./samples { noon }

fn out(from: Int, until: Int?) -> Outage {
  Outage { from: noon + 1h * from, until: until.map(hours => noon + 1h * hours) }
}

test "a kiosk that's back as another leaves is no shortfall" {
  expect first_shortfall([out(2, 3), out(1, 2)], 1, noon) is none
  expect first_shortfall([out(2, 3), out(1, none)], 1, noon) == noon + 2h
}

test "a shortfall that has already begun is reported now" {
  expect first_shortfall([out(-2, 3)], 1, noon) == noon
  expect first_shortfall([out(-2, -1)], 1, noon) is none
}

test "a group with no kiosks is short unless it needs none" {
  expect first_shortfall([], 1, noon) == noon
  expect first_shortfall([], 0, noon) is none
}
