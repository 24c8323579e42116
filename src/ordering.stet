// Puts patches in an order in which they can be applied.

// A patch is ready if nothing in the patch itself holds it back.
pub data Node { name: Text, depends_on: List<Text>, is_ready: Bool }

// Whether the node can be released once those in `done` have been.
pub spec fn can_follow(node: Node, done: [Text]) -> Bool {
  node.is_ready and every needed in node.depends_on { done.has(needed) }
}

// Returns the names of the nodes that can be released. One that's in a cycle, or that depends on a
// name with no node, is left out.
pub fn release_order(nodes: [Node]) -> List<Text> {
  // Each is ready, is listed once, and comes after all that it depends on.
  claim every at, name in result {
    not result[..at].has(name)
      and any node in nodes { node.name == name and can_follow(node, result[..at]) }
  }

  // None is held back without a reason.
  claim every node in nodes {
    if can_follow(node, result) { result.has(node.name) }
  }

  var order = List<Text>(), done = Set<Text>()
  loop {
    invariant every name: Text { done.has(name) == order.has(name) }

    next = nodes.first_where(node => {
      node.is_ready and not done.has(node.name) and node.depends_on.all(needed => done.has(needed))
    }) else return order

    done.add(next.name)
    order.push(next.name)
  }
}
