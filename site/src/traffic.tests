test "a robbed forager's nectar is drawn at the hornet's jaws, until it has been drunk" {
  var world = World.new(1)
  while world.loads_stolen == 0 { world.step(none) }
  expect motes(world).any(mote => mote.at == world.hornet.jaws() and mote.radius > 0.5)

  for _ in 0..155 { world.step(none) }
  expect not motes(world).any(mote => mote.at == world.hornet.jaws())
}
