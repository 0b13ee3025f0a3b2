const tiers: List<Tier> = [
  Tier { below: 99, percent: 25 },
  Tier { below: 95, percent: 100 },
  Tier { below: 99.9, percent: 10 },
]

fn in_30_days(downtime: Duration) -> Uptime { Uptime.of(720h, downtime) }

test "a threshold that's met exactly earns nothing, and a microsecond more earns its credit" {
  expect share_earned(tiers, in_30_days(43m + 12s)) == 0
  expect in_30_days(43m + 12s).shown() == 99.9

  expect share_earned(tiers, in_30_days(43m + 12s + 1us)) == 10
  expect in_30_days(43m + 12s + 1us).shown() == 99.8999
}

test "the largest tier that's reached wins, in whatever order they're listed" {
  expect share_earned(tiers, in_30_days(8h)) == 25
  expect share_earned(tiers, in_30_days(720h)) == 100
  expect share_earned([], in_30_days(720h)) == 0
}

test amount {
  1000, 10                       => 100
  0.05, 10                       => 0.01
  0.04, 10                       => 0
  92_233_720_368_547_758.07, 100 => 92_233_720_368_547_758.07
}
