// The bar along the top: where you are, what's asked and what you've earned.
import ../game

pub view Masthead(children: view()) {
  <header>
    <h1>"Gold " <small>"on the"</small> " Wind"</h1>
    <dl>
      <div><dt>"Digging"</dt><dd>{game.digging.title}</dd></div>
      <div><dt>"Posted purity"</dt><dd>"{game.digging.posted}%"</dd></div>
      <div>
        <dt>"Your fortune"</dt><dd class="fortune">"${game.fortune.total().with_commas()}"</dd>
      </div>
    </dl>
    <div class="tools" on.keydown={if event.key == " " { event.stop_propagation() }}>
      children()
    </div>
  </header>
}
