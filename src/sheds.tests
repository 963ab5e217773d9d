const humblest = Shed { size: 0, cost: 0 }
const grandest = Shed { size: 24, cost: 16 }

test "the map runs from 2 bicycles for £500 to 50 for £8,500" {
  expect all.first() == humblest and all.last() == grandest
  expect Set.of(all).size == 25 * 17
  expect (humblest.bicycles(), humblest.pounds()) == (2, 500)
  expect (grandest.bicycles(), grandest.pounds()) == (50, 8500)
}

test "nearness is measured in a straight line, and a walk along the axes" {
  expect humblest.distance_squared(Shed { size: 3, cost: 4 }) == 25
  expect humblest.steps_to(Shed { size: 3, cost: 4 }) == 7
}

test "there's nothing beyond the edge" {
  expect humblest.neighbor(each(:smaller, :cheaper)) is none
  expect grandest.neighbor(each(:bigger, :dearer)) is none
  expect humblest.neighbor(:bigger) == Shed { size: 1, cost: 0 }
  expect humblest.neighbor(:dearer) == Shed { size: 0, cost: 1 }
}
