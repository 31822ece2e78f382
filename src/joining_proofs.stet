// Proves that joining the patches turns each plan into one quad, around that plan's edge.

part of contour

spec fn all_vertices(patches: [Patch]) -> [Vertex] { patches.flat_map(patch => patch.vertices) }

spec fn has_four_cells(edge: Edge) -> Bool {
  every axis in 0..3 { edge.start[axis] >= Int(axis != edge.axis) }
}

spec fn are_entries(entries: Map<Index, Entry>, patches: [Patch]) -> Bool {
  every corner, entry in entries {
    entry.place < patches.size
      and patches[entry.place].block.low == corner
      and entry.first_vertex == all_vertices(patches[..entry.place]).size
  }
}

spec fn match_plans(quads: [Quad], plans: [QuadPlan], vertices: [Vertex]) -> Bool {
  quads.size == plans.size
    and every i in 0..plans.size { is_around(quads[i], vertices, plans[i].edge) }
}

spec fn are_quads_of(quads: [Quad], patches: [Patch], vertices: [Vertex]) -> Bool {
  are_around_edges(quads, vertices) and every edge: Edge {
    quads_around(quads, vertices, edge) == total_plans(patches, edge)
  }
}

proof fn plans_are_interior(patches: [Patch], shape: Shape, grid: Grid) {
  require cover(patches, shape, grid, grid.whole())

  claim every patch in patches {
    every plan in patch.plans { has_four_cells(plan.edge) }
  } by {
    prove total_plans(patches, plan.edge) > 0
  }
}

proof fn vertices_add_up(patches: [Patch], grid: Grid) {
  decreases patches.size

  claim if are_placed(patches, grid) { are_in_their_cells(all_vertices(patches), grid) }
  claim every cell: Index {
    vertices_in(all_vertices(patches), cell) == total_vertices(patches, cell)
  }

  if patches.size > 0 { vertices_add_up(patches[..patches.size - 1], grid) }
}

proof fn quads_add_up(lists: [List<Quad>], patches: [Patch], vertices: [Vertex]) {
  require lists.size == patches.size
  require every i in 0..lists.size { match_plans(lists[i], patches[i].plans, vertices) }
  decreases lists.size

  claim are_quads_of(lists.flat_map(list => list), patches, vertices)

  if lists.size == 0 { return }

  last = lists.size - 1
  quads_add_up(lists[..last], patches[..last], vertices)
  quads_count_as_plans(lists[last], patches[last].plans, vertices)
}

proof fn quads_count_as_plans(quads: [Quad], plans: [QuadPlan], vertices: [Vertex]) {
  require match_plans(quads, plans, vertices)
  decreases quads.size

  claim are_around_edges(quads, vertices)
  claim every edge: Edge { quads_around(quads, vertices, edge) == plans_on(plans, edge) }

  if quads.size == 0 { return }

  last = quads.size - 1
  quads_count_as_plans(quads[..last], plans[..last], vertices)
  quad_has_one_edge(quads[last], vertices, plans[last].edge)
}

proof fn quad_has_one_edge(quad: Quad, vertices: [Vertex], own: Edge) {
  require is_around(quad, vertices, own)

  claim every edge: Edge { is_around(quad, vertices, edge) == (edge == own) } by {
    // Four cells only go around one edge, so no quad is counted twice.
    [a, b, c, d] = quad.corners
    if is_around(quad, vertices, edge) {
      cells_have_one_edge(
        [vertices[a].cell, vertices[b].cell, vertices[c].cell, vertices[d].cell],
        edge,
        own,
      )
    }
  }
}
