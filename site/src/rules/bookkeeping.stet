// What a season's entries have to come to, worked out from the whole list. Nothing here runs in the
// page.
import ./season { Day, Entry, Standing, digging_on }
import ./tools { Tool }

spec fn fee_for(day: Day) -> Int { [100, 400, 900, 1300, 1800][day - 1] }

spec fn price_of(tool: Tool) -> Int {
  if tool == :broom { 150 } else { 900 }
}

pub spec fn purse_after(entries: [Entry]) -> Int {
  500 + entries.sum(entry => match entry.deal {
    :tool(tool) => -price_of(tool)
    :fee => -fee_for(entry.day)
    :pay(dollars) => dollars
  })
}

spec fn days_begun(entries: [Entry]) -> Int { entries.count(it => it.deal == :fee) }
spec fn days_ended(entries: [Entry]) -> Int { entries.count(it => it.deal is :pay(_)) }

pub spec fn stands_at(entries: [Entry], standing: Standing) -> Bool {
  (begun, ended) = (days_begun(entries), days_ended(entries))
  match standing {
    :morning(day) => begun == ended and ended == day - 1 and purse_after(entries) >= fee_for(day)
    :broke(day) => begun == ended and ended == day - 1 and purse_after(entries) < fee_for(day)
    :at_work(day) => begun == day and ended == day - 1
    :finished => begun == 5 and ended == 5
  }
}

pub spec fn may_follow(entries: [Entry], next: Entry) -> Bool {
  match next.deal {
    :tool(tool) => stands_at(entries, :morning(next.day))
      and entries.count(it => it.deal == :tool(tool)) == 0
      and purse_after(entries) - price_of(tool) >= fee_for(next.day)
    :fee => stands_at(entries, :morning(next.day))
    :pay(dollars) =>
      stands_at(entries, :at_work(next.day)) and 0 <= dollars <= digging_on(next.day).riches()
  }
}

// Whether each entry was allowed when it was made.
pub spec fn is_reachable(entries: [Entry]) -> Bool {
  every i in 0..entries.size { may_follow(entries[..i], entries[i]) }
}

// No day is dug for free, charged twice or paid twice, and no tool is bought twice.
pub spec fn has_each_deal_once(entries: [Entry]) -> Bool {
  (every tool: Tool { entries.count(it => it.deal == :tool(tool)) <= 1 }) and every day: Day {
    fees = entries.count(it => it.day == day and it.deal == :fee)
    pays = entries.count(it => it.day == day and it.deal is :pay(_))
    fees == (if day <= days_begun(entries) { 1 } else { 0 })
      and pays == (if day <= days_ended(entries) { 1 } else { 0 })
      and pays <= fees
  }
}
