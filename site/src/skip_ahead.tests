// Ways for a page test to skip ahead. Each builds a trip by the rules, and has the page resume it.
import test_tabs { BrowserTab, css }
import ./helpers { open_game }
import ./rules/bookmark
import ./rules/diggings { Digging }
import ./rules/flight { Aim, opening_aim }
import ./rules/grains { Grain }
import ./rules/layouts { pile_for, pyrite, sort_into }
import ./rules/round { TossCount }
import ./rules/trip as trips { Trip }

fn resume(tab: BrowserTab, trip: Trip, aim: Aim = opening_aim) {
  tab.store(:local, "load", bookmark.write(trip, aim))
  tab.reload()
}

fn saved_trip(tab: BrowserTab) -> Trip { bookmark.resume(tab.stored(:local, "load")).trip }

// A single load that has these piles on its blankets, and the aim for a low toss from `stand`.
pub fn resume_load(
  tab: BrowserTab,
  piles: [List<Grain>],
  stand: flight.Stand = 385,
  digging: Digging = Digging.flat,
  tosses: TossCount = 1,
) {
  var trip = Trip.single(digging)
  sort_into(edit trip, piles, tosses)
  resume(tab, trip, Aim { stand, height: 50 })
}

// A single load with no tosses left, whose blanket 1 is chosen and would be rejected.
pub fn skip_to_the_sale(tab: BrowserTab) { resume_load(tab, [pyrite(7)], tosses: 8) }

// Pays a morning's fee, and has the day's tosses leave these piles on the blankets.
pub fn dig_up(tab: BrowserTab, piles: [List<Grain>], tosses: TossCount = 8) {
  tab.click(css(".pay"))
  var trip = saved_trip(tab)
  sort_into(edit trip, piles, tosses)
  resume(tab, trip)
}

// Plays a day as far as its certificate.
pub fn sell_for(tab: BrowserTab, pay: Int) {
  dig_up(tab, [pile_for(saved_trip(tab).dig.digging, pay)])
  tab.click("Assay blanket 1")
}

// Plays a day for each pay, and moves on after each.
pub fn earn(tab: BrowserTab, pays: [Int]) {
  for pay in pays {
    sell_for(tab, pay)
    tab.click(css(".onward"))
  }
}

// The player has both tools, and $750 more than day 4 paid.
pub fn open_on_day_five(fourth_pay: Int = 2400) -> BrowserTab {
  var trip = Trip.new_season()
  for pay in [900, 1200, 1900, fourth_pay] {
    if trip.day() == 2 { expect trip.buy(:screen) }
    if trip.day() == 3 { expect trip.buy(:broom) }
    expect trip.pay_fee()
    sort_into(edit trip, [pile_for(trip.dig.digging, pay)])
    expect trip.sell(1)
    trip.move_on()
  }

  tab = open_game()
  resume(tab, trip)
  tab
}
