// The goods that the stalls sell, and what a collection of them is worth at the end of the game.
import json { Json }

pub table Good | label: Str {
  spice        | "Spice"
  silk         | "Silk"
  lamp         | "Lamp"
  jar          | "Jar"
  gem          | "Gem"
}

pub Good is Json

pub const coins_per_good = 6
pub const matched_set_size = 3
pub const matched_set_bonus = 15
pub const mixed_set_bonus = 20

pub fn how_many(goods: [Good], kind: Good) -> Int { goods.count(good => good == kind) }

// A matched set is three of one kind.
pub fn matched_sets(goods: [Good]) -> Int {
  Good.all.sum(kind => how_many(goods, kind) / matched_set_size)
}

// A mixed set is one of every kind. A good can be in a matched set and a mixed set at once.
pub fn mixed_sets(goods: [Good]) -> Int {
  claim every kind: Good { how_many(goods, kind) >= result }
  claim any kind: Good { how_many(goods, kind) == result }

  Good.all.map(kind => how_many(goods, kind)).min() else panic("there are no kinds of goods")
}

pub fn set_bonus(goods: [Good]) -> Int {
  matched_sets(goods) * matched_set_bonus + mixed_sets(goods) * mixed_set_bonus
}

pub fn worth(goods: [Good]) -> Int { goods.size * coins_per_good + set_bonus(goods) }

// How much more `owned` would be worth with `extra` added to it.
pub fn added_worth(owned: [Good], extra: [Good]) -> Int { worth(owned + extra) - worth(owned) }
