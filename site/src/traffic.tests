test "a robbed forager's nectar is drawn at the hornet's jaws, until it has been drunk" {
  var world = World.new(1)
  while world.loads_stolen == 0 { world.step(none) }
  expect motes(world).any(mote => mote.at == world.hornet.jaws() and mote.radius > 0.5)

  for _ in 0..155 { world.step(none) }
  expect not motes(world).any(mote => mote.at == world.hornet.jaws())
}

test "each forager who has a load is drawn with one bead of nectar, and the others with none" {
  var world = World.new(1)
  while not world.foragers.any(bee => bee.errand is :leaving) { world.step(none) }
  laden = world.foragers.filter(bee => bee.errand is :returning | :dancing(_))
  beads = motes(world).filter(mote => mote.color == nectar and mote.radius != 0.14)
  expect beads.size == laden.size
  for k, bee in laden { expect (beads[k].at - bee.at).length() < 1 }
}
