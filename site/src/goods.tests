expect worth([]) == 0
expect worth([:silk, :silk, :gem]) == 12

test "three of a kind earn a bonus, and six earn two" {
  expect worth([:jar, :gem, :jar, :jar]) == 16 + 12
  expect worth(List.filled(5, Good.jar)) == 20 + 12
  expect worth(List.filled(6, Good.jar)) == 24 + 24
}

test "one of every kind earns a bonus, and four kinds don't" {
  expect worth([:spice, :silk, :lamp, :jar, :gem]) == 20 + 16
  expect worth([:spice, :silk, :lamp, :jar, :jar]) == 20
  expect worth(Good.all[..] + Good.all) == 40 + 32
}

test "a good counts toward both kinds of set" {
  expect worth([:spice, :silk, :lamp, :jar, :gem, :gem, :gem]) == 28 + 12 + 16
}

test "goods are worth more to someone whose set they complete" {
  expect added_worth([], [:lamp, :gem]) == 8
  expect added_worth([:lamp, :lamp], [:lamp, :gem]) == 8 + 12
}

test "more goods always add at least their plain worth" (owned: List<Good>, extra: List<Good>) {
  expect added_worth(owned, extra) >= 4 * extra.size
}
