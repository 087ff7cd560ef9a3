test "a die shows each of the twelve turns about equally often" {
  rolls = List.filled_by(6000, _ => roll_die())
  for face in 1..=12 { expect 400 < rolls.count(roll => roll == face) < 600 }
}
