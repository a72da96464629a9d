// Says that leaving would lose the game, since a phone may not ask.
import ../game

// Each dialog draws this too, since it covers the top bar and hides it from a screen reader.
pub view UnsavedNotice() {
  if game.has_unsaved_game {
    <p class="unsaved" role="alert">"This game isn’t being saved."</p>
  }
}
