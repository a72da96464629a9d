import ./flight { opening_aim }
import ./layouts { lumpy_gold, pile_for, several, sort_into }

fn earn(edit trip: Trip, pay: Int) {
  sort_into(edit trip, [pile_for(trip.dig.digging, pay)])
  expect trip.sell(1) and not trip.sell(1)
}

fn toss(edit trip: Trip, aim: Aim) -> Bool {
  trip.toss(1, aim, 0.0, List.filled(trip.dig.round.load.size, Luck {}))
}

const into_the_desert = Aim { stand: 1040, height: 500 }

test "five days' pay, less the fees and both tools, is the final purse" {
  (last_pay, final_purse) = each((3000, 4350), (0, 1350))
  var trip = Trip.new_season(), mornings = List<Int?>()
  for pay in [900, 1200, 1900, 2400, last_pay] {
    mornings.push(trip.season?.purse)
    if trip.day() == 2 { expect trip.buy(:screen) and not trip.buy(:broom) }
    if trip.day() == 3 { expect trip.buy(:broom) }
    expect trip.pay_fee()
    earn(edit trip, pay)
    trip.move_on()
  }

  expect mornings == [500, 1300, 1200, 2050, 3150]
  expect trip.season?.purse == final_purse and trip.season?.standing() == :finished
  expect trip.scene() == :account and not trip.pay_fee() and not toss(edit trip, opening_aim)
}

test "a screen that loses the last grain ends the day, and works again on the next" {
  var trip = Trip.new_season()
  for pay in [1200, 1500] {
    expect trip.pay_fee()
    earn(edit trip, pay)
    trip.move_on()
  }

  expect trip.pay_fee()
  earn(edit trip, 2200)
  trip.move_on()
  expect trip.buy(:screen) and trip.use_tool(:broom, 2) == :refused(:not_owned)
  for purse in [1800, 0] {
    expect trip.dig.spent.is_empty() and trip.pay_fee()
    sort_into(edit trip, [several(2, :pyrite, 46)])
    expect trip.use_tool(:screen, 1) == :moved(2) and trip.dig.phase() == :bust and not trip.sell(1)
    trip.move_on()
    expect trip.season?.purse == purse
  }

  expect trip.season?.standing() == :finished
}

test "a single load has no store and no tools" {
  tool = each(Tool.all)
  var trip = Trip.single(:gulch)
  expect trip.scene() == :camp and not trip.buy(tool) and not trip.pay_fee()
  sort_into(edit trip, [[], lumpy_gold()])
  expect trip.use_tool(tool, 2) == :refused(:not_owned)
}

type Haul = nothing | half | most
type Move = buy(Tool) | pay_fee | sell(Haul) | lose_it_all | move_on

// A step tries one move, in or out of turn, and then does the next thing that a day calls for.
data Step { stray: Move, haul: Haul }
type Steps = List<Step> where it.size <= 18

type Hour = morning | noon | evening
data Model { day: Int = 1, hour: Hour = Hour.morning, purse: Int = 500, owned: List<Tool> = [] }

fn Model.fee(self) -> Int { [100, 400, 900, 1300, 1800][@day - 1] }
fn Model.is_over(self) -> Bool { @hour == :morning and (@day == 6 or @purse < @fee()) }

fn make(move: Move, edit trip: Trip, edit model: Model) {
  is_shopping = model.hour == :morning and not model.is_over()
  match move {
    :buy(tool) => {
      price = if tool == :broom { 150 } else { 900 }
      is_sold = is_shopping and not model.owned.has(tool) and model.purse - price >= model.fee()
      expect trip.buy(tool) == is_sold
      if is_sold {
        model.purse -= price
        model.owned.push(tool)
      }
    }
    :pay_fee => {
      expect trip.pay_fee() == is_shopping
      if is_shopping {
        (model.purse, model.hour) = (model.purse - model.fee(), :noon)
      }
    }
    :sell(haul) if model.hour == :noon => {
      pay = trip.dig.digging.riches() * [0, 5, 9][Int(haul)] / 10
      earn(edit trip, pay)
      (model.purse, model.hour) = (model.purse + pay, :evening)
    }
    :sell(_) => expect not trip.sell(1)
    :lose_it_all => {
      expect toss(edit trip, into_the_desert) == (model.hour == :noon)
      if model.hour == :noon { model.hour = :evening }
    }
    :move_on => {
      trip.move_on()
      if model.hour == :evening { (model.day, model.hour) = (model.day + 1, :morning) }
    }
  }

  expect trip.season?.purse == model.purse and trip.day() == min(model.day, 5)
  expect Tool.all.all(tool => trip.owns(tool) == model.owned.has(tool))
  expect (trip.scene() == :account) == model.is_over()
  expect (trip.scene() == :camp) == (model.hour != :morning)
  if model.hour == :evening and trip.season is some(season) {
    gain = season.day_books().sum(book => book.pay - book.fee - book.tools.sum(tool => tool.price))
    expect 500 + gain == model.purse
  }
}

test "a season agrees with a plain model, whatever is tried out of turn" (steps: Steps) {
  var trip = Trip.new_season(), model = Model {}
  for step in steps {
    make(step.stray, edit trip, edit model)
    make([Move.pay_fee, :sell(step.haul), :move_on][Int(model.hour)], edit trip, edit model)
  }
}
