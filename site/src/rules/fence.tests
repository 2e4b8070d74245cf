import ./vector { at }

test "a long side gets posts at even spaces" {
  fence = Fence([[at(0.0, 0.0), at(240.0, 0.0)]])
  expect fence.posts.map(post => post.x.round()) == [0.0, 80.0, 160.0, 240.0]
  expect fence.wires.map(wire => wire.hive().x.round()) == [40.0, 120.0, 200.0]
}

test "neighbors share the posts and wires of their boundary, whichever way it's drawn" {
  (top, bottom) = (at(0.0, 0.0), at(0.0, 250.0))
  fence = Fence([[at(-90.0, 0.0), top, bottom], [bottom, top, at(90.0, 0.0)]])
  expect fence.posts.size == 6 and fence.wires.size == 5
  expect fence.wires[0].shares_a_post_with(fence.wires[4])
  expect not fence.wires[0].shares_a_post_with(fence.wires[2])
}

test "a way is clear past the end of a fence, but not through a wire or a post" {
  fence = Fence([[at(0.0, 0.0), at(160.0, 0.0)]])
  expect fence.is_clear(at(161.0, -10.0), at(161.0, 10.0))
  expect not fence.is_clear(at(40.0, -10.0), at(40.0, 10.0))
  expect not fence.is_clear(at(80.0, -10.0), at(80.0, 10.0))
}

test "a body touches the wires that are nearer than its radius" {
  fence = Fence([[at(0.0, 0.0), at(160.0, 0.0)]])
  expect fence.wires_within(20.0, at(40.0, 19.0)) == [0]
  expect fence.wires_within(20.0, at(75.0, -10.0)) == [0, 1]
  expect fence.wires_within(20.0, at(175.0, 15.0)).is_empty()
}
