// A season is its account. The day, the purse and the tools all follow from the entries.
import ./diggings { Digging }
import ./tools { Tool }

pub const starting_purse = 500
pub const day_count = 5

pub type Day = Int where 1 <= it <= day_count

pub table fee_on(day: Day) -> Int {
  1 => 100
  2 => 400
  3 => 900
  4 => 1300
  5 => 1800
}

pub fn digging_on(day: Day) -> Digging { Digging.all[day - 1] }
pub fn day_at(digging: Digging) -> Day { Int(digging) + 1 }

pub type Deal = tool(Tool) | fee | pay(dollars: Int)
pub data Entry { day: Day, deal: Deal }

// What an entry adds to the purse.
fn Entry.amount(self) -> Int {
  match @deal {
    :tool(tool) => -tool.price
    :fee => -fee_on(@day)
    :pay(dollars) => dollars
  }
}

pub type Standing = morning(Day) | at_work(Day) | broke(Day) | finished

pub type Season { pub readonly entries: List<Entry> = [] }
  // Each entry was allowed when it was made.
  claim is_lawful(@entries)
  claim purse_after(@entries) >= 0

pub fn Season.new() -> Season { Season {} }

pub fn Season.purse(self) -> Int { purse_after(@entries) }
pub fn Season.standing(self) -> Standing { standing_after(@entries) }
pub fn Season.is_over(self) -> Bool { @standing() is :broke(_) | :finished }
pub fn Season.owns(self, tool: Tool) -> Bool { has_bought(@entries, tool) }

// The day that's under way or comes next, or else the last.
pub fn Season.day(self) -> Day {
  match @standing() {
    :morning(day) | :at_work(day) | :broke(day) => day
    :finished => day_count
  }
}

fn purse_after(entries: [Entry]) -> Int { starting_purse + entries.sum(entry => entry.amount()) }

fn has_bought(entries: [Entry], tool: Tool) -> Bool {
  entries.any(entry => entry.deal == :tool(tool))
}

fn standing_after(entries: [Entry]) -> Standing {
  latest = entries.last() else return :morning(1)
  match latest.deal {
    :tool(_) => :morning(latest.day)
    :fee => :at_work(latest.day)
    :pay(_) if latest.day == day_count => :finished
    :pay(_) if purse_after(entries) < fee_on(latest.day + 1) => :broke(latest.day + 1)
    :pay(_) => :morning(latest.day + 1)
  }
}

fn may_follow(entries: [Entry], next: Entry) -> Bool {
  standing = standing_after(entries)
  match next.deal {
    :tool(tool) => standing == :morning(next.day)
      and not has_bought(entries, tool)
      and purse_after(entries) - tool.price >= fee_on(next.day)
    :fee => standing == :morning(next.day) and purse_after(entries) >= fee_on(next.day)
    :pay(dollars) =>
      standing == :at_work(next.day) and 0 <= dollars <= digging_on(next.day).riches()
  }
}

internal spec fn is_lawful(entries: [Entry]) -> Bool {
  every i in 0..entries.size { may_follow(entries[..i], entries[i]) }
}

// This is the only way into an account. Returns false if the rules don't allow the entry.
internal fn Season.enter(edit self, entry: Entry) -> Bool {
  claim result == may_follow(old @entries, entry)
  claim if result { @entries == old @entries + [entry] } else { identical(self, old self) }

  if not may_follow(@entries, entry) { return false }
  @entries.push(entry)
  true
}

pub data DayBook { day: Day, tools: List<Tool>, fee: Int, pay: Int }

// The entries of each day that's ended.
pub fn Season.day_books(self) -> List<DayBook> {
  @entries.filter_map(entry => {
    :pay(pay) = entry.deal else return none
    tools = Tool.all.filter(tool => @entries.has(Entry { ..entry, deal: :tool(tool) }))
    DayBook { day: entry.day, tools, fee: fee_on(entry.day), pay }
  })
}

// A saved season is played through again, so it opens only if the rules could have reached it.
internal fn Season.resumed(entries: [Entry]) -> Season? {
  claim if result is some(season) { season.entries == entries } else { not is_lawful(entries) }

  var season = Season()
  for entry in entries {
    if not season.enter(entry) { return none }
  }

  season
}
