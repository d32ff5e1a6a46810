// The account of a finished season, with a row for each round.
import fields
import extra/data_table
import ../game
import ../rules/fence { lawn_radius }
import ../rules/layout
import ../rules/round { Round }
import ../rules/words { score }

data Entry { round: Int, yours: Text, your_best: Text, theirs: Text, their_best: Text }
Entry is fields.Fields

fn entries(rounds: [Round]) -> List<Entry> {
  var found = List<Entry>()
  for i, played in rounds {
    found.push(Entry {
      round: i + 1,
      yours: played.yours.play.word,
      your_best: played.yours.best,
      theirs: played.theirs.play.word,
      their_best: played.theirs.best,
    })
  }

  found
}

pub view Ledger() {
  live columns = [
    data_table.column("round", "Round", sortable: false),
    data_table.column("yours", "You", sortable: false),
    data_table.column("your_best", "Best on your side", sortable: false),
    data_table.column("theirs", game.season.neighbor.title, sortable: false),
    data_table.column("their_best", "Best on theirs", sortable: false),
  ]
  live table = data_table.table(entries(game.season.past), entry => "{entry.round}", @columns)

  <section class="ledger sheet">
    <h2>"The season’s harvest"</h2>
    <data_table.Table table={@table} label="Rounds" cards={false}>
      view cell(entry, field) {
        match field {
          "round" => <span class="round">
            "{entry.round}"
            if game.season.past.get(entry.round - 1) is some(played) { <Plan played={played}/> }
          </span>
          "yours" => <Word class="yours" word={entry.yours}/>
          "theirs" => <Word class="theirs" word={entry.theirs}/>
          else => <Word class="best" word={@table.cell_text(entry, field)}/>
        }
      }
    </data_table.Table>
  </section>
}

view Word(word: Str, ...span) {
  <span ...>
    if word.is_empty() {
      "–"
    } else {
      <span class="word">{word.upper_ascii()}</span> " {score(word)}"
    }
  </span>
}

// A small map of a round, with the apples that each player spent.
view Plan(played: Round) {
  live half = layout.half_length(played.fence)

  <svg class="plan" viewBox="-330 -330 660 660" aria-hidden="true">
    <circle class="grass" r={lawn_radius}/>
    <path d="M{-@half} 0H{@half}" transform={layout.placement(played.fence)}/>
    for apple in played.lawn.apples {
      <circle
        class.yours={played.yours.play.apples.has(apple)}
        class.theirs={played.theirs.play.apples.has(apple)}
        cx={apple.at.x}
        cy={apple.at.y}
        r="38"
      />
    }
  </svg>
}
