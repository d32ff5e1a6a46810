// The account of a finished season, with a row for each round.
import fields
import extra/data_table
import ../game
import ../rules/fence { lawn_radius }
import ../rules/layout
import ../rules/round { Round, Share }
import ../rules/words { score }

data Entry { round: Int, yours: Text, theirs: Text }
Entry is fields.Fields

fn entries(rounds: [Round]) -> List<Entry> {
  var found = List<Entry>()
  for i, played in rounds {
    found.push(Entry {
      round: i + 1,
      yours: played.yours.play.word,
      theirs: played.theirs.play.word,
    })
  }

  found
}

pub view Ledger() {
  live columns = [
    data_table.column("round", "Round", sortable: false),
    data_table.column("yours", "You", sortable: false),
    data_table.column("theirs", game.season.neighbor.title, sortable: false),
  ]
  live table = data_table.table(entries(game.season.past), entry => "{entry.round}", @columns)

  <section class="ledger sheet">
    <h2>"The season’s harvest"</h2>
    <data_table.Table table={@table} label="Rounds" cards={false}>
      view cell(entry, field) {
        played = game.season.past.get(entry.round - 1) else return
        match field {
          "yours" => <Words class="yours" share={played.yours}/>
          "theirs" => <Words class="theirs" share={played.theirs}/>
          else => <span class="round">"{entry.round}" <Plan played={played}/></span>
        }
      }
    </data_table.Table>
  </section>
}

view Words(share: Share, ...strong) {
  <strong ...>{with_score(share.play.word)}</strong>
  <small>"Best: {with_score(share.best)}"</small>
}

fn with_score(word: Str) -> Text {
  if word.is_empty() { "no word" } else { "{word.upper_ascii()} {score(word)}" }
}

// A small map of a round, with the apples that each player spent.
view Plan(played: Round) {
  live half = layout.half_length(played.fence)

  <svg class="plan" viewBox="-330 -330 660 660" aria-hidden="true">
    <circle class="grass" r={lawn_radius}/>
    <path d="M{-@half} 0H{@half}" transform={layout.placement(played.fence)}/>
    for apple in played.lawn.apples {
      <circle
        class.yours={played.yours.play.apples.has(apple)}
        class.theirs={played.theirs.play.apples.has(apple)}
        cx={apple.at.x}
        cy={apple.at.y}
        r="38"
      />
    }
  </svg>
}
