test "flips on one tick add up, and can't light a dark one" {
  var fiber = Fiber(1), output = [Symbol(0); 4]
  for (tick, flips) in [(10, 1), (11, 3), (11, 6), (13, 0x100)] {
    fiber.down.flip(tick, u16(flips))
  }

  fiber.down.carry(10, [0, 0, 0, 0], edit output)
  expect output == [dark, 5, 0, 0x100]
}

test "a cut fiber is dark at both ends" {
  var fiber = Fiber(1), down = [Symbol(0); 2], up = [Symbol(0); 2]
  fiber.cut()
  fiber.down.carry(0, [1, 2], edit down)
  fiber.up.carry(0, [1, 2], edit up)
  expect down == [dark, dark] and up == [dark, dark]
}

test "a fiber that changes its length adds idle symbols or loses some, in both directions" {
  (length, expected) = each((5, [idle, idle, 1, 2, 3]), (3, [1, 2, 3, 4, 5]), (1, [3, 4, 5, 6, 7]))
  var fiber = Fiber(3), down = [Symbol(0); 5], up = [Symbol(0); 5]
  fiber.down.carry(0, [9, 9, 1, 2, 3], edit down)
  fiber.up.carry(0, [9, 9, 1, 2, 3], edit up)
  fiber.resize(length)
  fiber.down.carry(5, [4, 5, 6, 7, 8], edit down)
  fiber.up.carry(5, [4, 5, 6, 7, 8], edit up)
  expect down == expected and up == expected
}
