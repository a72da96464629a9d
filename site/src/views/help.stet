// How to play.
import widgets/dialog
import widgets/shortcuts { KeyCaps }
import ../rules/assay
import ../rules/season { day_count, fee_on, starting_purse }
import ../rules/tools { Tool }
import ./unsaved { UnsavedNotice }

pub view Help(on.close) {
  <dialog.Dialog class="help" aria-label="How to play" on.close={on.close()}>
    <UnsavedNotice/>
    <h2 tabindex="-1" autofocus>"Let the wind do the washing"</h2>
    <p>
      "You have eight tosses to gather your gold on one blanket. The assayer pays "
      "${assay.dollars_per_gram} a gram for its gold, but nothing if it’s below the posted purity."
    </p>
    <ul>
      <li>
        <strong>"Toss high to sort."</strong>
        " Gold drops first, pyrite flies farther and dust farthest. But large pyrite flies much like small gold, so one toss won’t part them."
      </li>
      <li>
        <strong>"Toss low to gather."</strong>
        " A low toss moves a pile without spreading it, so you can add one blanket to another."
      </li>
      <li>
        <strong>"Read the mounds."</strong>
        " They show where each mineral is likely to land if the wind holds. A rising wind carries it all farther."
      </li>
      <li>
        <strong>"Mind the warning."</strong>
        " Except by moonlight, a card says “At risk” if its blanket passes now, but the toss that you’re aiming is likely to leave it below the posted purity. It’s only a guess, since gusts and luck still decide."
      </li>
      <li>
        <strong>"Don’t be too fussy."</strong>
        " Extra purity earns nothing. The gold in a card’s bar only has to reach the white mark."
      </li>
    </ul>
    <h3>"A season"</h3>
    <p>
      "Start one from the list of diggings. It’s five days, one at each digging, on a purse of "
      "${starting_purse}. Each morning you pay a fee, which rises from ${fee_on(1)} to "
      "${fee_on(day_count).with_commas()}, and each sale adds its pay. No day can be dug again, and if "
      "you can’t meet a fee you’re broke. Your best season is your highest purse after all five days. "
      "It doesn’t count toward your fortune."
    </p>
    <p>
      "The store sells two tools, which last the season. Each works on the chosen blanket once a "
      "day, even after the eighth toss, and costs no toss."
    </p>
    <ul>
      for tool in Tool.all {
        <li><strong>"{tool.label}, ${tool.price}."</strong> " {tool.description()}"</li>
      }
    </ul>
    <p class="keys wide-only">
      <span><KeyCaps keys="1"/> " to " <KeyCaps keys="6"/> " choose"</span>
      <span>
        <KeyCaps keys="left"/>
        <KeyCaps keys="right"/>
        <KeyCaps keys="up"/>
        <KeyCaps keys="down"/>
        " aim"
      </span>
      <span><KeyCaps keys="space"/> " toss"</span>
      <span><KeyCaps keys="b"/> " broom"</span>
      <span><KeyCaps keys="s"/> " screen"</span>
    </p>
    <button class="primary" on.click={on.close()}>"Back to the shovel"</button>
  </dialog.Dialog>
}
