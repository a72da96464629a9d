// The list of diggings to choose from.
import widgets/dialog
import ../game
import ../grip
import ../rules/diggings { Digging }
import ../rules/stars
import ./rating { Stars }

pub view Territory(on.close) {
  <dialog.Dialog class="territory" aria-label="The diggings" on.close={on.close()}>
    // The focus starts here, so that a second press of the key doesn't give up the load.
    <h2 tabindex="-1" autofocus>"Where will you dig?"</h2>
    if game.has_work_to_lose {
      <p class="warning">"Starting a new load gives up the one that you’re sorting."</p>
    }
    <ul>
      for digging in Digging.all {
        <li>
          <Entry
            digging={digging}
            on.choose={
              grip.call_off()
              game.start(digging)
              on.close()
            }
          />
        </li>
      }
    </ul>
    <footer>
      <p>"Your fortune is your best pay from each."</p>
      <button on.click={on.close()}>"Stay here"</button>
    </footer>
  </dialog.Dialog>
}

view Entry(digging: Digging, on.choose) {
  live riches = digging.riches()
  live best = game.fortune.best_at(digging)

  <button
    class="plain digging digging-{digging.name}"
    aria-current={digging == game.digging}
    on.click={on.choose()}
  >
    <strong>{digging.title}</strong>
    <span class="record">
      if @best > 0 { "Best ${@best.with_commas()}" }
      <Stars count={stars.earned(@best, @riches)}/>
    </span>
    <span class="story">{diggings.story(digging)}</span>
    <span class="terms">
      "${@riches.with_commas()} in a load · {digging.posted}% purity posted"
    </span>
  </button>
}
