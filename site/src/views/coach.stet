// A line of advice that suits the moment. It's also how a screen reader hears a toss's result.
import ../game
import ../grip
import ../rules/assay
import ../rules/dig { Report }
import ../rules/diggings
import ../rules/field { Blanket }
import ../rules/risk
import ../rules/tools { Refusal, Tool, mesh_in_words, screen_capacity }
import ../rules/season as seasons { Season, fee_on }

const drag_advice = "Let go to toss, or slide down to the blankets to call it off."

pub view Coach() {
  <p class="coach" role="status">{advice()}</p>
}

fn advice() -> Text {
  if game.news is some(news) and not grip.is_armed { return words_for(news) }
  match game.scene {
    :store => diggings.story(game.digging)
    :camp => camp_advice()
    :account => summary_of(game.season else panic("only a season has an account"))
  }
}

fn words_for(news: game.News) -> Text {
  match news {
    :bought(tool) => "The {tool.name} is yours for the season."
    :not_sold(tool) if game.owned_tools.has(tool) => "You already own the {tool.name}."
    :not_sold(tool) => {
      fee = fee_on(game.day).with_commas()
      "The {tool.name} costs ${tool.price}, and today’s fee is ${fee}. Your purse won’t cover both."
    }
    :tried(tool, blanket, :moved(count)) => with_outlook(work_of(tool, blanket, count))
    :tried(tool, blanket, :refused(why)) => with_outlook(refusal_of(tool, blanket, why))
  }
}

fn work_of(tool: Tool, blanket: Blanket, count: Int) -> Text {
  grains = count.with_noun("grain", "grains")
  match tool {
    :broom => "The broom swept {grains} from blanket {blanket} onto blanket {blanket - 1}."
    :screen => "The screen threw {grains} from blanket {blanket} into the desert."
  }
}

fn refusal_of(tool: Tool, blanket: Blanket, why: Refusal) -> Text {
  count = game.survey.heaps[blanket - 1].count
  match why {
    :not_owned => "You haven’t bought the {tool.name}."
    :day_is_over => "The day is over, so it’s too late for the {tool.name}."
    :in_the_air => "The {tool.name} has to wait until the gravel is down."
    :spent => "The {tool.name} works once a day, and you’ve used it."
    :first_blanket => "The broom can’t sweep blanket 1, since there’s no blanket to its left."
    :too_many_grains =>
      "The screen takes {screen_capacity} grains at most, and blanket {blanket} has {count}."

    // The chosen blanket is never empty, so this can only be the screen's.
    :nothing_to_move => "No grain on blanket {blanket} is wider than {mesh_in_words()}."
  }
}

// News of a tool doesn't push out a warning, what a sale would bring, or how the day ended.
fn with_outlook(news: Str) -> Text {
  match game.phase {
    :aiming if warning() is some(it) => "{news} {it}"
    :aiming | :flying => news
    :choosing => "{news} {sale_outlook()}"
    :assayed => "{news} {camp_advice()}"
    :bust => "{news} The desert has taken every grain."
  }
}

fn summary_of(season: Season) -> Text {
  purse = season.purse.with_commas()
  :broke(day) = season.standing() else return "You dug all five days, and came home with ${purse}."
  "Your purse of ${purse} won’t cover day {day}’s fee of ${fee_on(day).with_commas()}."
}

fn camp_advice() -> Text {
  match game.phase {
    :aiming if warning() is some(it) => if grip.is_armed { "{it} {drag_advice}" } else { it }
    :aiming if grip.is_armed => drag_advice
    :aiming if not game.has_begun => opening_advice()
    :aiming => sorting_advice()
    :flying => "The wind does the washing…"
    :choosing => "That’s eight tosses. Choose one blanket for the assayer. {sale_outlook()}"
    :assayed => verdict_of(game.report else panic("an assayed round has a report"))
    :bust => "The desert has taken every grain. Next time, stand farther upwind or toss lower."
  }
}

fn warning() -> Text? {
  dearest = try risk.dearest(game.at_risk)
  "This toss may spoil blanket {dearest.blanket}, which would fetch ${dearest.worth.with_commas()} now."
}

fn opening_advice() -> Text {
  if game.digging != :flat { return diggings.story(game.digging) }
  "Gather the gold on one blanket in eight tosses. Hold and drag in the sky to aim, then let go. The mounds show where it will land."
}

fn sorting_advice() -> Text {
  if game.digging.is_dark() {
    return "Real gold is small and lands short. The big lumps are pyrite, and so is most of what flies far."
  }

  if game.survey.best_to_sell is some(best) {
    plan = if game.survey.on_blankets > best.grains.size {
      "Toss another so that its gold lands there and its pyrite flies past."
    } else {
      "There’s no other, so stand over its left half and toss it as low as you can."
    }

    "Blanket {best.blanket} would fetch ${best.worth.with_commas()}. {plan}"
  } else {
    "No blanket is {game.digging.posted}% pure yet. Choose a rich one, and toss it high so that its gold lands on a clean blanket."
  }
}

fn sale_outlook() -> Text {
  match game.chosen_heap.reading {
    :by_moonlight(_) => "Only the assay can tell what’s really gold."
    :by_daylight(tally) if tally.would_pass =>
      "Blanket {game.chosen} would fetch ${tally.worth.with_commas()}."
    :by_daylight(_) | :empty => "Blanket {game.chosen} would be rejected."
  }
}

fn verdict_of(report: Report) -> Text {
  outcome = match report.assay.verdict {
    :paid(dollars) => "fetched ${dollars.with_commas()}"
    :rejected => "was rejected"
  }

  "Blanket {report.assay.blanket} was {assay.purity(report.sample)}% gold, and {outcome}."
}
