import ../game

pub view LostSaveNotice() {
  <div class="notice alert" role="alert">
    <p>"Your saved game couldn’t be read, so a new one has begun."</p>
    <button type="button" on.click={game.dismiss_lost_save()}>"Dismiss"</button>
  </div>
}
