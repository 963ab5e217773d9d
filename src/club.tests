test "the club may want any shed that's 8 to 12 steps from 26 bikes, £4,500, and no other" {
  wanted = Set.of(List.filled_by(3000, seed => {
    var club = Club(seed, none)
    club.choose_shed()
  }))

  for shed in sheds.all {
    steps = (shed.bicycles() - 26).abs() / 2 + (shed.pounds() - 4500).abs() / 500
    expect wanted.has(shed) == (8 <= steps <= 12)
  }
}

test "every square can be named, and nothing between or beyond them" {
  for bikes in -2..=54 {
    for pounds in -500..=9500 by 250 {
      named = NamedShed.read("{bikes},{pounds}")
      is_square =
        2 <= bikes <= 50 and bikes % 2 == 0 and 500 <= pounds <= 8500 and pounds % 500 == 0
      expect named.map(square => (square.shed.bicycles(), square.shed.pounds()))
        == if is_square { (bikes, pounds) } else { none }
    }
  }
}
