// The row of neighbors to choose from.
import widgets/tabs
import ../game
import ../saves
import ../rules/neighbors { Neighbor }
import ./portraits { Portrait }
import ./season_end { Rosette }

pub view Lane() {
  <tabs.Tabs
    id="lane"
    class="lane"
    aria-label="Neighbors, from the easiest to the hardest"
    items={Neighbor.all}
    selected={game.season.neighbor}
    on.select={game.visit(value)}
  >
    view label(neighbor) {
      <Portrait neighbor={neighbor}/>
      <span class="name">{neighbor.title}</span>
      if (saves.orchard.with_neighbor(neighbor)?.wins() else 0) > 0 {
        <span class="prize" role="img" aria-label="beaten"><Rosette/></span>
      }
    }
  </tabs.Tabs>
}
