import ./samples { runner_at }

fn small_reserve() -> Reserve { Reserve(runner_at(200, 1)) }

test "a reserve pays up to its last micrometre, and no further" {
  var reserve = small_reserve()
  expect not reserve.can_pay(reserve.steady + 1_001, 1_000)
  reserve.pay(reserve.steady + 1_000, 1_000)
  expect reserve.left_um == 0
  expect reserve.can_pay(reserve.steady, 1_000)
}

test "easy running restores half of what it saves, until the reserve is full" {
  var reserve = small_reserve()
  reserve.pay(reserve.steady + 400, 1_000)
  reserve.pay(reserve.steady - 400, 1_000)
  expect reserve.left_um == 800_000
  reserve.pay(reserve.steady - 1_000, 1_000)
  expect reserve.left_um == 1_000_000
}

test "nothing comes back to a runner who has blown up" {
  var reserve = small_reserve()
  reserve.blow_up()
  reserve.pay(reserve.steady - 400, 1_000)
  expect reserve.left_um == 0
}
