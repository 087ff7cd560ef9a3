// Two people, Basim as a rival and Zuri as a shrewd one.
fn pair(first: Str, second: Str) -> Plan {
  Plan { roles: [:person, :person, :rival, :shrewd], names: [first, second, "Kit", ""] }
}

fn names_in(plan: Plan) -> List<Text>? {
  seats = try Seats.from_plan(plan)
  Trader.all.map(trader => seats.name(trader))
}

fn fault_beside_amira(name: Str) -> NameFault? { pair("Amira", name).fault(:nadira) }

test fault_beside_amira {
  "J"                 => none
  "  Isabella  "      => none
  "Nadira"            => none
  "Tariq"             => none
  "Kit"               => none
  "Amíra"             => none
  ""                  => NameFault.empty
  " \u{a0}\u{3000}"   => NameFault.empty
  "\u{200b} \u{200b}" => NameFault.empty
  "Isabellas"         => NameFault.too_long
  "Mary Anne"         => NameFault.too_long
  "YOU"               => NameFault.is_you
  " y\u{200b}ou"      => NameFault.is_you
  "basim"             => NameFault.taken
  "ZURI"              => NameFault.taken
  "aMIRA "            => NameFault.taken
}

test "a name's characters are counted as a reader would" {
  letter = each("W", "e\u{301}", "語", "🇲🇦", "👍🏽", "👩\u{200d}👩\u{200d}👧")
  expect fault_beside_amira(letter.repeat(8)) is none
  expect fault_beside_amira(letter.repeat(9)) == NameFault.too_long
}

test "names clash whatever their capitals, and however an accent was typed" {
  (first, second) = each(("Zoë", "ZOE\u{308}"), ("ΝΊΚΟΣ", "νίκος"), ("Strauß", "STRAUSS"))
  expect names_in(pair(first, second)) is none
}

test "several people go by their names, less the spaces at the ends, and rivals by their own" {
  expect names_in(pair("Nadira", " Jo ")) == ["Nadira", "Jo", "Basim", "Zuri"]
}

test "one person is You, whatever names were typed" (names: [Text; 4]) {
  plan = Plan { roles: [:person, :rival, :rival, :rival], names }
  expect names_in(plan) == ["You", "Nadira", "Basim", "Zuri"]
  expect Seats.from_plan(plan) == Seats()
}

test "the first seat is always a person" {
  roles: [Role; 4] = [each(Role.rival, Role.shrewd), :person, :rival, :rival]
  expect names_in(Plan { ..pair("Amira", "Jo"), roles }) is none
}

test "a plan is refused just when it has a fault to show, and else can be saved" (plan: Plan) {
  is_sound = plan.roles[0] == :person and Trader.all.all(trader => plan.fault(trader) is none)
  expect (Seats.from_plan(plan) is not none) == is_sound
  if Seats.from_plan(plan) is some(seats) {
    expect json.try_decode<Seats>(json.encode(seats)) == seats
  }
}
