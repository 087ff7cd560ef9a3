expect worth([]) == 0
expect worth([:silk, :silk, :gem]) == 18

test "three of a kind earn a bonus, and six earn two" {
  expect worth([:jar, :gem, :jar, :jar]) == 24 + 15
  expect worth(List.filled(5, Good.jar)) == 30 + 15
  expect worth(List.filled(6, Good.jar)) == 36 + 30
}

test "one of every kind earns a bonus, and four kinds don't" {
  expect worth([:spice, :silk, :lamp, :jar, :gem]) == 30 + 20
  expect worth([:spice, :silk, :lamp, :jar, :jar]) == 30
  expect worth(Good.all[..] + Good.all) == 60 + 40
}

test "a good counts toward both kinds of set" {
  expect worth([:spice, :silk, :lamp, :jar, :gem, :gem, :gem]) == 42 + 15 + 20
}

test "goods are worth more to someone whose set they complete" {
  expect added_worth([], [:lamp, :gem]) == 12
  expect added_worth([:lamp, :lamp], [:lamp, :gem]) == 12 + 15
}

test "more goods always add at least their plain worth" (owned: List<Good>, extra: List<Good>) {
  expect added_worth(owned, extra) >= 6 * extra.size
}
