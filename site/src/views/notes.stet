// The player's notebook on the neighbor that they're visiting.
import ../game
import ../rules/neighbors { Habit }

pub view Notes() {
  live notebook = game.rivalry.notebook
  live name = @notebook.neighbor.title

  <section class="notebook sheet">
    <h2 id="notebook" tabindex="-1">"Your notebook"</h2>
    if @notebook.known.is_empty() and @notebook.missed.is_empty() {
      <p class="muted">
        "{@name} knows only one kind of word. After each round, the words that {@name} found and missed are written here. Spot the pattern, and you can fence to suit it."
      </p>
    } else {
      <Words title="Found" words={@notebook.known} class="known"/>
      <Words title="Missed" words={@notebook.missed} class="missed"/>
      if @notebook.is_solved {
        <p class="solved" role="status">
          <strong>"{@name} knows only words that {@notebook.neighbor.habit.description}."</strong>
          " While you place a fence, you can now see which side {@name} would take."
        </p>
      } else {
        <Hunch key={@notebook.neighbor.name}/>
      }
    }
  </section>
}

view Words(title: Str, words: List<Text>, ...div) {
  <div ...>
    <h3>{title}</h3>
    if words.is_empty() { <p class="muted">"Nothing yet"</p> }
    <ul>
      for word in words { <li>{word}</li> }
    </ul>
  </div>
}

view Hunch() {
  var chosen = ""
  live notebook = game.rivalry.notebook

  fn guess() {
    game.guess(Habit.from_name(@chosen) else return)
    @chosen = ""
    Window.focus("notebook")
  }

  <form on.submit={guess()}>
    <label>
      "{@notebook.neighbor.title} knows only words that…"
      <select value={edit @chosen} disabled={not @notebook.may_guess}>
        <option value="">"Pick a hunch"</option>
        for habit in Habit.all {
          <option value={habit.name} disabled={@notebook.ruled_out.has(habit)}>
            {habit.description}
          </option>
        }
      </select>
    </label>
    if @notebook.may_guess {
      <button disabled={@chosen.is_empty()}>"Try this hunch"</button>
    }
    <p class="muted" role="status">
      if @notebook.may_guess {
        "You get one guess each round. The vowels are A, E, I, O and U."
      } else if @notebook.ruled_out.last() is some(wrong) {
        "No, it isn't that they {wrong.description}. Guess again after another round."
      }
    </p>
  </form>
}
