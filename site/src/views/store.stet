// Each morning of a season: the day's terms, the fees ahead, and the tools that are for sale.
import ../game
import ../rules/season { day_count, fee_on }
import ../rules/tools { Tool }
import ./move_button { MoveButton }

pub view Store() {
  <div class="store">
    <hgroup>
      <h2>"The store"</h2>
      <p class="today">
        "Day {game.day}: {game.digging.title}, {game.digging.posted}% purity posted"
      </p>
    </hgroup>
    <ul>
      for tool in Tool.all { <Ware tool={tool}/> }
    </ul>
    <div>
      <h3>"Fees ahead"</h3>
      <dl class="fees">
        for day in game.day..=day_count {
          <div><dt>"Day {day}"</dt><dd>"${fee_on(day).with_commas()}"</dd></div>
        }
      </dl>
    </div>
    <MoveButton class="primary big gold-button pay" on.press={game.pay_fee()}>
      "Pay ${fee_on(game.day).with_commas()} and dig"
    </MoveButton>
  </div>
}

// The button is never disabled, so that the advice can say why a purchase is refused.
view Ware(tool: Tool) {
  live is_owned = game.owned_tools.has(tool)

  <li>
    <strong>"{tool.label} · ${tool.price}"</strong>
    <MoveButton
      class="tool-button buy-{tool.name}"
      class.owned={@is_owned}
      on.press={game.buy(tool)}
    >
      if @is_owned { "{tool.label} owned" } else { "Buy the {tool.name}" }
    </MoveButton>
    <p>"{tool.description()} Once a day."</p>
  </li>
}
