fn shed(size: sheds.SizeStep, cost: sheds.CostStep) -> Shed { Shed { size, cost } }

fn divided(ayes: Size, noes: Size, undecided: Size) -> List<Councilor> {
  sides = List.filled(ayes, Side.proposal)
    + List.filled(noes, Side.amendment)
    + List.filled(undecided, Side.undecided)
  sides.map(side => Councilor { ideal: shed(0, 0), side })
}

test "a councilor backs whichever is nearer in a straight line" {
  councilor = Councilor { ideal: shed(0, 0), side: each(Side.all) }
  expect councilor.side_given(shed(3, 3), shed(5, 0)) == :proposal
  expect councilor.side_given(shed(4, 4), shed(5, 0)) == :amendment
}

test "a tie leaves a councilor on the side that they were on" {
  councilor = Councilor { ideal: shed(0, 0), side: each(Side.all) }
  expect councilor.side_given(shed(3, 4), shed(5, 0)) == councilor.side
  expect councilor.side_given(shed(7, 7), shed(7, 7)) == councilor.side
}

test "half of the seats isn't a majority" {
  expect has_majority(divided(7, 5, 0)) and has_majority(divided(3, 2, 0))
  expect not has_majority(divided(6, 6, 0))
  expect not has_majority([])
}

test "undecided councilors still fill their seats" { expect not has_majority(divided(2, 1, 2)) }

test "a new council is undecided, and everyone has a square of their own" (seed: Int) {
  var rng = random.new(seed)
  councilors = convene(15, edit rng)
  expect votes_for(councilors, :undecided) == 15
  expect Set.of(councilors.map(councilor => councilor.ideal)).size == 15
}

test "each councilor has an initial of their own, and a name that fits the roll call" {
  expect names.map(name => name.first_bytes(1)).join("") == "ABCDEFGHIJKLMNO"
  expect names.all(name => name.size <= 6)
}
