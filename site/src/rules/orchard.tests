test "each neighbor keeps the season that began on the first visit" (visits: List<Neighbor>) {
  var orchard = Orchard { current: Rivalry(:pip, 0) }
  var first_seeds = Map.of([Neighbor.pip], pip => (pip, u32(0)))
  for i, neighbor in visits {
    orchard.visit(neighbor, u32(i + 1))
    seed = first_seeds.get_or_insert(neighbor, u32(i + 1))
    expect orchard.current == Rivalry(neighbor, seed)
  }

  expect orchard.waiting.size == first_seeds.size - 1
}
