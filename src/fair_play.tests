import ./sheds { Shed }
import ./staging { eager, three_in_a_row }

test "two meetings can look alike although their speeches differ, and the rival can't tell" {
  one = three_in_a_row(tactics: eager)
  other = three_in_a_row(club: Shed { size: 2, cost: 8 }, tactics: eager, seed: 43)
  expect one.speech != other.speech
  expect rival_sees_only_the_map(one, other, :smaller, :bigger)
}
