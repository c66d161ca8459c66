// The terms of matching.stet's claims, and why a search that ends with no chain shows that there's
// no solution.

part of matching

internal spec fn is_graph(nodes: [Node]) -> Bool {
  every index, node in nodes {
    every other in node.links {
      other < nodes.size and nodes[other].is_left != node.is_left and nodes[other].links.has(index)
    }
  }
}

internal spec fn is_solution(nodes: [Node], partners: [Size?]) -> Bool {
  is_pairing(nodes, partners) and every index, node in nodes {
    if node.needs_partner { partners[index] is not none }
  }
}

spec fn is_pairing(nodes: [Node], partners: [Size?]) -> Bool {
  partners.size == nodes.size and every index, partner in partners {
    if partner is some(other) {
      other < nodes.size and nodes[index].links.has(other) and partners[other] == index
    }
  }
}

// Whether each node that needs a partner, and had one, still has one.
spec fn strands_none(nodes: [Node], before: [Size?], after: [Size?]) -> Bool {
  before.size == after.size == nodes.size and every index, node in nodes {
    if node.needs_partner and before[index] is not none { after[index] is not none }
  }
}

// Whether the seekers are different nodes on one side. The first has no partner, and each of the
// others has one that an earlier seeker could take.
spec fn are_chained(nodes: [Node], partners: [Size?], seekers: [Seeker]) -> Bool {
  partners.size == nodes.size
    and seekers.size > 0
    and seekers.all_distinct(seeker => seeker.node)
    and (every seeker in seekers { seeker.node < nodes.size })
    and partners[seekers[0].node] is none
    and every at, seeker in seekers {
      nodes[seeker.node].needs_partner
        and nodes[seeker.node].is_left == nodes[seekers[0].node].is_left
        and if at > 0 {
          seeker.displaced_by < at
            and partners[seeker.node] is some(partner)
            and nodes[seekers[seeker.displaced_by].node].links.has(partner)
        }
    }
}

spec fn are_flagged(nodes: [Node], seekers: [Seeker], is_displaced: [Bool]) -> Bool {
  is_displaced.size == nodes.size and every index, is_set in is_displaced {
    is_set == any at in 1..seekers.size { seekers[at].node == index }
  }
}

// Whether each of these nodes is the partner of one that's displaced.
spec fn are_held(wanted: [Size], partners: [Size?], is_displaced: [Bool]) -> Bool {
  every index in wanted {
    partners.get(index) is some(some(holder)) and is_displaced.get(holder) == true
  }
}

proof fn few_seekers(nodes: [Node], partners: [Size?], seekers: [Seeker]) {
  require are_chained(nodes, partners, seekers)
  claim seekers.size <= nodes.size

  pigeonhole_in_range(seekers, seeker => seeker.node, 0, nodes.size)
}

// All that the seekers could take is held by the seekers after the first, so they're one short.
proof fn too_few_partners(
  nodes: [Node],
  partners: [Size?],
  seekers: [Seeker],
  is_displaced: [Bool],
  other: [Size?],
) {
  require is_pairing(nodes, partners), are_chained(nodes, partners, seekers)
  require are_flagged(nodes, seekers, is_displaced)
  require every seeker in seekers { are_held(nodes[seeker.node].links, partners, is_displaced) }
  claim not is_solution(nodes, other)

  if is_solution(nodes, other) {
    pigeonhole(
      seekers,
      seeker => holder_of(partners, other, seeker.node),
      seekers[1..].map(seeker => Int(seeker.node)),
    )
  }
}

// Who now holds the partner that a node has in the `other` pairing.
spec fn holder_of(partners: [Size?], other: [Size?], node: Size) -> Int {
  if other.get(node) is some(some(wanted)) and partners.get(wanted) is some(some(holder)) {
    holder
  } else {
    -1
  }
}
