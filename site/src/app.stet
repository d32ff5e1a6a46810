import ./views/dividing { Fencing }
import ./views/garden { Garden }

view Page() {
  <div class="page">
    <header class="masthead">
      <h1>"Your Side of the Fence"</h1>
    </header>
    <main class="board">
      <div class="lawn"><Garden/></div>
      <section class="turn sheet"><Fencing/></section>
    </main>
  </div>
}
