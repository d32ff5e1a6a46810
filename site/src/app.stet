import widgets/dialog
import widgets/tabs
import ./focus
import ./game
import ./saves
import ./views/dividing { Choosing, Fencing }
import ./views/garden { Garden }
import ./views/help { Help, Legend }
import ./views/jotter { Jotted }
import ./views/lane { Lane }
import ./views/ledger { Ledger }
import ./views/neighbor_card { NeighborCard }
import ./views/notes { Notes }
import ./views/notice { LostSaveNotice }
import ./views/reveal { Reveal }
import ./views/scoreboard { Scoreboard }
import ./views/season_end { SeasonEnd }
import ./views/spelling { Spelling }

view Page() {
  <div class="page">
    <header class="masthead">
      <hgroup>
        <h1>"Your Side of the Fence"</h1>
        <p class="wide-only">"A word game. One divides, the other chooses."</p>
      </hgroup>
      <Lane/>
      <Help/>
    </header>
    if saves.has_lost_save { <LostSaveNotice/> }
    <main>
      <tabs.Panel id="lane" class="board">
        <Scoreboard/>
        if game.season.phase is :over {
          <Ledger/>
        } else {
          <div id={focus.lawn_id} class="lawn">
            <Garden key={game.season.neighbor.name}/>
            if game.season.phase is not :revealed(_) { <Jotted/> }
            <Legend/>
          </div>
        }
        <section class="turn sheet"><Step/></section>
        <aside class="neighbor"><NeighborCard/><Notes/></aside>
      </tabs.Panel>
    </main>
    <dialog.ConfirmDialog/>
  </div>
}

view Step() {
  match game.season.phase {
    :fencing => <Fencing/>
    :choosing(fence) => <Choosing fence={fence}/>
    :spelling(_, side) => <Spelling side={side}/>
    :revealed(round) => <Reveal round={round}/>
    :over => <SeasonEnd/>
  }
}
