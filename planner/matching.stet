// Pairs off the nodes of a graph with two sides, so that each node that needs a partner has one.

part proofs/matching

// `links` are the nodes that it could be paired with, which are all on the other side.
internal data Node { is_left: Bool, needs_partner: Bool, links: List<Size> }

// A node that has to find a new partner, if the seeker at the index `displaced_by` takes its own.
data Seeker { node: Size, displaced_by: Size }

// Returns each node's partner, or none if every pairing would leave out a node that needs one.
internal fn partners_of(nodes: [Node]) -> List<Size?>? {
  proved require is_graph(nodes)
  claim if result is some(partners) { is_solution(nodes, partners) }
  claim every other: List<Size?> {
    if is_solution(nodes, other) { result is not none }
  }

  claim never panics

  var partners: List<Size?> = List.filled(nodes.size, none)
  for index, node in nodes {
    if not node.needs_partner or partners[index] is not none { continue }
    if not find_partner(nodes, edit partners, index) { return none }
  }

  partners
}

// Searches breadth first for a chain of nodes, in which each takes the next one's partner, and the
// last takes one that nobody needs.
fn find_partner(nodes: [Node], edit partners: List<Size?>, first: Size) -> Bool {
  proved require is_graph(nodes), is_pairing(nodes, partners), first < nodes.size
  proved require nodes[first].needs_partner, partners[first] is none
  claim is_pairing(nodes, partners) and strands_none(nodes, old partners, partners)
  claim if result { partners[first] is not none }
  claim every other: List<Size?> {
    if is_solution(nodes, other) { result }
  }

  claim never panics

  var seekers: List<Seeker> = [Seeker { node: first, displaced_by: 0 }], at: Size = 0
  var is_displaced = List.filled(nodes.size, false)
  while seekers.get(at) is some(seeker) {
    decreases nodes.size - at
    invariant are_flagged(nodes, seekers, is_displaced)

    // If the seekers run out, this is why there's no solution: all that they want is held among
    // them.
    invariant every asked in 0..at {
      are_held(nodes[seekers[asked].node].links, partners, is_displaced)
    }

    proof few_seekers(nodes, partners, seekers)
    links = nodes[seeker.node].links
    for tried, wanted in links {
      invariant are_chained(nodes, partners, seekers) and seekers[0].node == first
      invariant are_flagged(nodes, seekers, is_displaced)
      invariant every asked in 0..at {
        are_held(nodes[seekers[asked].node].links, partners, is_displaced)
      }

      invariant are_held(links[..tried], partners, is_displaced)

      if partners[wanted] is some(holder) and nodes[holder].needs_partner {
        if not is_displaced[holder] { seekers.push(Seeker { node: holder, displaced_by: at }) }
        is_displaced[holder] = true
      } else {
        pass_along(nodes, edit partners, seekers, at, wanted)
        return true
      }
    }

    at += 1
  }

  prove every other: List<Size?> { not is_solution(nodes, other) } by {
    if is_solution(nodes, other) {
      too_few_partners(nodes, partners, seekers, is_displaced, other)
    }
  }

  false
}

// Gives the `spare` node to the seeker at `last`, that one's partner to the seeker that displaced
// it, and so on back to the first.
fn pass_along(
  nodes: [Node],
  edit partners: List<Size?>,
  seekers: [Seeker],
  last: Size,
  spare: Size,
) {
  proved require is_graph(nodes), is_pairing(nodes, partners), are_chained(nodes, partners, seekers)
  proved require last < seekers.size, nodes[seekers[last].node].links.has(spare)
  proved require if partners[spare] is some(holder) { not nodes[holder].needs_partner }
  claim is_pairing(nodes, partners) and strands_none(nodes, old partners, partners)
  claim partners[seekers[0].node] is not none
  claim never panics

  if partners[spare] is some(holder) { partners[holder] = none }
  partners[spare] = none

  var at = last, free = spare
  loop {
    decreases at
    invariant is_pairing(nodes, partners) and at < seekers.size
    invariant nodes[seekers[at].node].links.has(free) and partners[free] is none
    invariant every i in 0..=at { partners[seekers[i].node] == (old partners)[seekers[i].node] }

    Seeker { node, displaced_by } = seekers[at]
    partners[free] = node
    free = replace(edit partners[node], free) else return
    partners[free] = none
    at = displaced_by
  }
}
