// A line of advice that suits the moment. It's also how a screen reader hears a toss's result.
import ../game
import ../grip
import ../rules/assay
import ../rules/dig { Report }
import ../rules/diggings
import ../rules/season as seasons { Season, fee_on }

pub view Coach() {
  <p class="coach" role="status">{advice()}</p>
}

fn advice() -> Text {
  if game.notice is some(notice) { return news_of(notice) }
  match game.scene {
    :store => diggings.story(game.digging)
    :camp => camp_advice()
    :account => summary_of(game.season else panic("only a season has an account"))
  }
}

fn news_of(notice: game.Notice) -> Text {
  match notice {
    :bought(tool) => "The {tool.name} is yours for the season."
    :not_sold(tool) if game.owned_tools.has(tool) => "You already own the {tool.name}."
    :not_sold(tool) => {
      fee = fee_on(game.day).with_commas()
      "The {tool.name} costs ${tool.price}, and today’s fee is ${fee}. Your purse won’t cover both."
    }
  }
}

fn summary_of(season: Season) -> Text {
  purse = season.purse().with_commas()
  :broke(day) = season.standing() else return "You dug all five days, and came home with ${purse}."
  "Your purse of ${purse} won’t cover day {day}’s fee of ${fee_on(day).with_commas()}."
}

fn camp_advice() -> Text {
  match game.phase {
    :aiming if grip.is_armed => "Let go to toss, or slide down to the blankets to call it off."
    :aiming if not game.has_begun => opening_advice()
    :aiming => sorting_advice()
    :flying => "The wind does the washing…"
    :choosing => selling_advice()
    :assayed => verdict_of(game.report else panic("an assayed round has a report"))
    :bust => "The desert has taken every grain. Next time, stand farther upwind or toss lower."
  }
}

fn opening_advice() -> Text {
  if game.digging != :flat { return diggings.story(game.digging) }
  "Gather the gold on one blanket in eight tosses. Hold and drag in the sky to aim, then let go. The mounds show where it will land."
}

fn sorting_advice() -> Text {
  if game.digging.is_dark() {
    return "Real gold is small and lands short. The big lumps are pyrite, and so is most of what flies far."
  }

  if game.survey.best_to_sell is some(best) {
    plan = if game.survey.on_blankets > best.grains.size {
      "Toss another so that its gold lands there and its pyrite flies past."
    } else {
      "There’s no other, so stand over its left half and toss it as low as you can."
    }

    "Blanket {best.blanket} would fetch ${best.worth.with_commas()}. {plan}"
  } else {
    "No blanket is {game.digging.posted}% pure yet. Choose a rich one, and toss it high so that its gold lands on a clean blanket."
  }
}

fn selling_advice() -> Text {
  outlook = match game.chosen_heap.reading {
    :by_moonlight(_) => "Only the assay can tell what’s really gold."
    :by_daylight(tally) if tally.would_pass =>
      "Blanket {game.chosen} would fetch ${tally.worth.with_commas()}."
    :by_daylight(_) | :empty => "Blanket {game.chosen} would be rejected."
  }

  "That’s eight tosses. Choose one blanket for the assayer. {outlook}"
}

fn verdict_of(report: Report) -> Text {
  outcome = match report.assay.verdict {
    :paid(dollars) => "fetched ${dollars.with_commas()}"
    :rejected => "was rejected"
  }

  "Blanket {report.assay.blanket} was {assay.purity(report.sample)}% gold, and {outcome}."
}
