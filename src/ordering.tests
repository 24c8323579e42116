fn ready(name: Str, take depends_on: List<Text> = []) -> Node {
  Node { name, depends_on, is_ready: true }
}

test "a patch follows what it depends on, and otherwise keeps its place" {
  expect release_order([ready("c", ["b"]), ready("a"), ready("b", ["a"]), ready("d")])
    == ["a", "b", "c", "d"]
}

test "a held patch holds all that depend on it, however indirectly" {
  held = Node { ..ready("a"), is_ready: false }
  expect release_order([held, ready("b", ["a"]), ready("c", ["b", "d"]), ready("d")]) == ["d"]
}

test "a cycle or a missing dependency is never released" {
  nodes = [ready("a", ["b"]), ready("b", ["a"]), ready("c", ["c"]), ready("d", ["gone"])]
  expect release_order(nodes).is_empty()
}

expect release_order([]).is_empty()
