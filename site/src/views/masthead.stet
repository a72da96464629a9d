// The bar along the top: where you are, what's asked and what you've earned.
import ../game
import ../rules/season as seasons { day_count }
import ./unsaved { UnsavedNotice }

pub view Masthead(children: view()) {
  <header>
    <div class="title">
      <h1>"Gold " <small>"on the"</small> " Wind"</h1>
      <UnsavedNotice/>
    </div>
    <dl class.in-season={game.season is not none}>
      <div><dt>"Digging"</dt><dd>{game.digging.title}</dd></div>
      <div><dt>"Posted purity"</dt><dd>"{game.digging.posted}%"</dd></div>
      if game.season is some(season) {
        <div><dt>"Day"</dt><dd class="day">"{game.day} of {day_count}"</dd></div>
        <div><dt>"Purse"</dt><dd class="purse">"${season.purse.with_commas()}"</dd></div>
      } else {
        <div>
          <dt>"Your fortune"</dt><dd class="fortune">"${game.fortune.total().with_commas()}"</dd>
        </div>
      }
    </dl>
    <div class="top-buttons" on.keydown={if event.key == " " { event.stop_propagation() }}>
      children()
    </div>
  </header>
}
