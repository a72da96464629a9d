// The list of diggings to choose from.
import widgets/dialog
import ../game
import ../rules/diggings { Digging }
import ../rules/season { starting_purse }
import ../rules/stars
import ./rating { Stars }
import ./unsaved { UnsavedNotice }

pub view Territory(on.close) {
  <dialog.Dialog class="territory" aria-label="The diggings" on.close={on.close()}>
    <UnsavedNotice/>
    // The focus starts here, so that a second press of the key doesn't give up the load.
    <h2 tabindex="-1" autofocus>"Where will you dig?"</h2>
    if game.has_season_to_lose {
      <p class="warning">"Starting a load or a season gives up the season that’s under way."</p>
    } else if game.has_load_to_lose {
      <p class="warning">"Starting a load or a season gives up the load that you’re sorting."</p>
    }
    <div class="season">
      <p>
        "Five days, one at each digging, on a purse of ${starting_purse}."
        if game.best_season is some(best) {
          <span class="best-season">"Best season ${best.with_commas()}"</span>
        }
      </p>
      <button
        class="primary gold-button"
        on.click={
          game.start_season()
          on.close()
        }
      >
        "Start a season"
      </button>
    </div>
    <ul>
      for digging in Digging.all {
        <li>
          <Entry
            digging={digging}
            on.choose={
              game.start_load(digging)
              on.close()
            }
          />
        </li>
      }
    </ul>
    <footer>
      <p>"Your fortune is your best pay for a single load from each."</p>
      <button on.click={on.close()}>"Stay here"</button>
    </footer>
  </dialog.Dialog>
}

view Entry(digging: Digging, on.choose) {
  live riches = digging.riches()
  live best = game.fortune.best_at(digging)

  <button
    class="plain digging digging-{digging.name}"
    aria-current={digging == game.digging and game.season is none}
    on.click={on.choose()}
  >
    <strong>{digging.title}</strong>
    <span class="record">
      if @best > 0 { "Best ${@best.with_commas()}" }
      <Stars count={stars.earned(@best, @riches)}/>
    </span>
    <span class="story">{diggings.story(digging)}</span>
    <span class="terms">
      "${@riches.with_commas()} in a load · {digging.posted}% purity posted"
    </span>
  </button>
}
