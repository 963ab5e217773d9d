test "the club may want any shed that's 8 to 12 steps from 26 bikes, £4,500, and no other" {
  wanted = Set.of(List.filled_by(3000, seed => {
    var club = Club(seed)
    club.choose_shed()
  }))

  for shed in sheds.all {
    steps = (shed.bicycles() - 26).abs() / 2 + (shed.pounds() - 4500).abs() / 500
    expect wanted.has(shed) == (8 <= steps <= 12)
  }
}
