import widgets/dialog
import widgets/tabs
import ./focus
import ./game
import ./saves
import ./views/dividing { Choosing, Fencing }
import ./views/garden { Garden }
import ./views/help { Help, Legend }
import ./views/jotter { Jotted }
import ./views/lane { Lane }
import ./views/ledger { Ledger }
import ./views/neighbor_card { NeighborCard }
import ./views/notes { Notes }
import ./views/notice { LostSaveNotice }
import ./views/reveal { Reveal }
import ./views/scoreboard { Scoreboard }
import ./views/season_end { SeasonEnd }
import ./views/spelling { Spelling }

view Page() {
  live has_jottings =
    game.season.phase is not :revealed(_) | :over and not game.jottings.words.is_empty()

  // style.css lays the page out by these classes.
  <div
    class="page {step_class()}"
    class.has-jottings={@has_jottings}
    class.has-notice={saves.has_lost_save}
  >
    <header class="masthead">
      <hgroup>
        <h1>"Your Side of the Fence"</h1>
        <p class="wide-only">"A word game. One divides, the other chooses."</p>
      </hgroup>
      <Lane/>
      <Help/>
    </header>
    if saves.has_lost_save { <LostSaveNotice/> }
    <main>
      <tabs.Panel id="lane" class="board">
        <Scoreboard/>
        if game.season.phase is :over {
          <Ledger/>
        } else {
          <div id={focus.lawn_id} class="lawn">
            <Garden key={game.season.neighbor.name}/>
            if @has_jottings { <Jotted/> }
            <Legend/>
          </div>
        }
        <section class="turn sheet"><Step/></section>
        <aside class="neighbor"><NeighborCard/><Notes/></aside>
      </tabs.Panel>
    </main>
    <dialog.ConfirmDialog/>
  </div>
}

view Step() {
  match game.season.phase {
    :fencing => <Fencing/>
    :choosing(fence) => <Choosing fence={fence}/>
    :spelling(_, side) => <Spelling side={side}/>
    :revealed(round) => <Reveal round={round}/>
    :over => <SeasonEnd/>
  }
}

fn step_class() -> Literal {
  match game.season.phase {
    :fencing => "step-fencing"
    :choosing(_) => "step-choosing"
    :spelling(_, _) => "step-spelling"
    :revealed(_) if game.shown_instead is not none => "step-better-fence"
    :revealed(_) => "step-revealed"
    :over => "step-over"
  }
}
