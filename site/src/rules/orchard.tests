import ./dictionary { built_in }
import ./helpers { level }

test "each neighbor keeps the season that began on the first visit" (visits: List<Neighbor>) {
  var orchard = Orchard { current: Rivalry(:pip, 0) }
  var first_seeds = Map.of([Neighbor.pip], pip => (pip, u32(0)))
  for i, neighbor in visits {
    orchard.visit(neighbor, u32(i + 1))
    seed = first_seeds.get_or_insert(neighbor, u32(i + 1))
    expect orchard.current == Rivalry(neighbor, seed)
  }

  expect orchard.waiting.size == first_seeds.size - 1
}

// The player passes every round, so the season's lead is minus all that the neighbor scores.
fn lose_season(edit rivalry: Rivalry) -> Int {
  var conceded = 0
  while rivalry.season.phase is not :over {
    match rivalry.season.phase {
      :fencing => rivalry.season.divide(built_in, level)
      :choosing(_) => rivalry.season.choose(:sunny)
      :spelling(_, _) => rivalry.spell(built_in, Play {})
      :revealed(round) => {
        conceded += round.theirs.play.score()
        rivalry.season.next_round(built_in)
      }
      :over => {}
    }
  }

  -conceded
}

test "the record has every season that has finished, in order" {
  var rivalry = Rivalry { ..Rivalry(:pip, 1), earlier_leads: [9, 0] }
  first = lose_season(edit rivalry)
  rivalry.rematch(2)
  expect first < 0 and rivalry.leads() == [9, 0, first]
  second = lose_season(edit rivalry)
  expect rivalry.leads() == [9, 0, first, second] and rivalry.wins() == 1
}
