test "a motion that's pushed on every tick moves on every fourth" {
  var motion = Motion(Shed { size: 0, cost: 0 }), sizes = List<Int>()
  for _ in 0..9 {
    motion.tick(:bigger)
    sizes.push(motion.shed.size)
  }

  expect sizes == [1, 1, 1, 1, 2, 2, 2, 2, 3]
}

test "standing still doesn't save up steps" {
  var motion = Motion(Shed { size: 0, cost: 0 })
  for _ in 0..100 { motion.tick(none) }
  for _ in 0..4 { motion.tick(:dearer) }
  expect motion.shed.cost == 1
}

test "bumping into the edge doesn't cost a step" {
  var motion = Motion(Shed { size: 0, cost: 0 })
  motion.tick(:cheaper)
  expect motion.shed == Shed { size: 0, cost: 0 } and motion.can_step()
}
