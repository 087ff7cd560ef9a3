// Who plays each trader, and what they're called.
import json { Json }
import unicode
import ./traders { Trader, trader_count }

pub const longest_name = 8

pub type Role = person | rival | shrewd
pub Role is Json

// A choice of seats, which may have mistakes in it. A name only counts if it's one of several
// people's.
pub data Plan { roles: [Role; trader_count], names: [Text; trader_count] }
pub Plan is Json

const starting_names: [Text; trader_count] = ["Tariq", "Nadira", "Basim", "Zuri"]

pub type NameFault = empty | too_long | is_you | taken

// A plan that a game can be played by. Saved seats are tested against these claims as they're read.
pub type Seats { pub readonly plan: Plan }
  claim @plan.roles[0] == :person
  claim every trader in Trader.all { @plan.fault(trader) is none }

pub Seats is Json

pub fn Plan.is_solo(self) -> Bool { @roles.count(role => role == :person) == 1 }

pub fn Plan.can_name(self, trader: Trader) -> Bool {
  @roles[Int(trader)] == :person and not @is_solo()
}

pub fn Plan.name(self, trader: Trader) -> Text {
  if @can_name(trader) { unicode.trim(@names[Int(trader)]) } else { trader.label }
}

pub fn Plan.fault(self, trader: Trader) -> NameFault? {
  if not @can_name(trader) { return none }
  name = @name(trader)
  key = key_of(name)
  if key.is_empty() { return :empty }
  if letters(name).size > longest_name { return :too_long }
  if key == "you" { return :is_you }
  if Trader.all.any(other => other != trader and key_of(@name(other)) == key) { return :taken }
  none
}

// The characters that a reader sees. A letter with its accents is one, and so is a flag.
pub fn letters(name: Str) -> List<Text> {
  var seen = List<Text>()
  for letter in unicode.graphemes(name) {
    if not visible_part(letter).is_empty() { seen.push(letter) }
  }

  seen
}

// Names that read alike have the same key.
pub fn key_of(name: Str) -> Text { unicode.name_key(visible_part(name)) }

fn visible_part(text: Str) -> Text {
  var visible = ""
  for char in text.chars {
    if not unicode.is_default_ignorable(char) { visible.push_char(char) }
  }

  visible
}

// One person and three rivals.
pub fn Seats.new() -> Seats {
  Seats { plan: Plan { roles: [:person, :rival, :rival, :rival], names: starting_names } }
}

// A name that doesn't count isn't kept, since nothing has checked it.
pub fn Seats.from_plan(take plan: Plan) -> Seats? {
  claim if result is some(seats) { seats.plan.roles == old plan.roles }

  for seat, trader in Trader.all {
    plan.names[seat] = if plan.can_name(trader) { plan.name(trader) } else { starting_names[seat] }
  }

  if plan.roles[0] != :person or Trader.all.any(trader => plan.fault(trader) is not none) {
    return none
  }

  Seats { plan }
}

pub fn Seats.role(self, trader: Trader) -> Role { @plan.roles[Int(trader)] }
pub fn Seats.is_person(self, trader: Trader) -> Bool { @role(trader) == :person }
pub fn Seats.people(self) -> List<Trader> { Trader.all.filter(trader => @is_person(trader)) }
pub fn Seats.is_solo(self) -> Bool { @plan.is_solo() }
pub fn Seats.name(self, trader: Trader) -> Text { @plan.name(trader) }
