import ./tests/model

type ItemErrors = Int where 0 <= it <= 9

fn luck_with(errors: [(ItemErrors, ItemErrors)], resampling: Resampling = Resampling {}) -> Luck {
  counts = errors.map(((first, second)) => {
    BothCounts { first: Counts { substitutions: first }, second: Counts { extras: second } }
  })

  luck_of(counts, resampling)
}

fn ahead_and_behind(ahead: Size, behind: Size) -> List<(ItemErrors, ItemErrors)> {
  List.filled_by(ahead + behind, at => if at < ahead { (0, 1) } else { (1, 0) })
}

fn Luck.chance(self) -> F64 { F64(@as_far) / F64(@outcomes) }

fn model_chance(errors: [(ItemErrors, ItemErrors)]) -> F64 {
  model.chance_of_gap(errors.map(item => (Int(item.0), Int(item.1))))
}

test "a gap in either direction counts, and so does one that's just as wide" {
  expect luck_with(ahead_and_behind(7, 1)) == Luck { as_far: 18, outcomes: 256 }
  expect luck_with(ahead_and_behind(0, 6)) == Luck { as_far: 2, outcomes: 64 }
}

test "with equal totals, every outcome is as far apart" {
  count = each(0, 3, 30)
  expect luck_with(ahead_and_behind(count, count)).chance() == 1.0
}

test "with 16 items that differ the chance is exact, however many don't" (seed: Int) {
  var errors = ahead_and_behind(12, 4)
  errors.grow_by(100, (2, 2))
  expect luck_with(errors, Resampling { draws: 200, seed })
    == Luck { as_far: 5034, outcomes: 65536 }
}

type FewItems = List<(ItemErrors, ItemErrors)> where it.size <= 16

test "an exact chance is the model's" (errors: FewItems, seed: Int) {
  expect luck_with(errors, Resampling { draws: 200, seed }).chance() == model_chance(errors)
}

// The sizes are on each side of the 64 tosses that one random number gives.
test "an estimated chance is within four standard errors of the model's" {
  (size, seed) = (each(17, 63, 64, 65, 130), each(0..4))
  var rng = random.new(seed), errors = List<(ItemErrors, ItemErrors)>()
  while errors.size < size {
    (first, second) = (rng.below(10), rng.below(9))
    if first != second { errors.push((first, second)) }
  }

  chance = model_chance(errors)
  expect (luck_with(errors, Resampling { seed }).chance() - chance).abs()
    <= 4.0 * (chance * (1.0 - chance) / 10_000.0).sqrt() + 1.0 / 10_001.0
}

test "an estimate is never 0" {
  expect luck_with(ahead_and_behind(100, 0), Resampling { draws: 200 })
    == Luck { as_far: 1, outcomes: 201 }
}

test "the seed decides an estimate" {
  errors = ahead_and_behind(11, 9)
  luck = luck_with(errors, Resampling { seed: 1 })
  expect luck_with(errors, Resampling { seed: 1 }) == luck
  expect luck_with(errors, Resampling { seed: 2 }) != luck
  expect 0.81 < luck.chance() < 0.84
}
