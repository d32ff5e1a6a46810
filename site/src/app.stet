import ./views/dividing { Fencing }
import ./views/garden { Garden }
import ./views/neighbor_card { NeighborCard }

view Page() {
  <div class="page">
    <header class="masthead">
      <h1>"Your Side of the Fence"</h1>
    </header>
    <main class="board">
      <div class="lawn"><Garden/></div>
      <section class="turn sheet"><Fencing/></section>
      <aside class="neighbor"><NeighborCard/></aside>
    </main>
  </div>
}
