// A season is its account. The day, the purse and the tools all follow from the entries.
import ./bookkeeping
import ./diggings { Digging }
import ./tools { Tool }

pub const starting_purse = 500
pub const day_count = 5

pub type Day = Int where 1 <= it <= day_count

pub table fee_on(day: Day) -> Int {
  1 => 100
  2 => 400
  3 => 900
  4 => 1300
  5 => 1800
}

pub fn digging_on(day: Day) -> Digging { Digging.all[day - 1] }
pub fn day_at(digging: Digging) -> Day { Int(digging) + 1 }

pub type Deal = tool(Tool) | fee | pay(dollars: Int)
pub data Entry { day: Day, deal: Deal }

// What an entry adds to the purse.
fn Entry.amount(self) -> Int {
  match @deal {
    :tool(tool) => -tool.price
    :fee => -fee_on(@day)
    :pay(dollars) => dollars
  }
}

pub type Standing = morning(Day) | at_work(Day) | broke(Day) | finished

pub type Season { pub readonly entries: List<Entry> = [], pub readonly purse: Int = starting_purse }
  claim @purse == bookkeeping.purse_after(@entries) and @purse >= 0
  claim bookkeeping.stands_at(@entries, standing_after(@entries, @purse))
  claim bookkeeping.is_reachable(@entries)
  claim bookkeeping.has_each_deal_once(@entries)

pub fn Season.new() -> Season { Season {} }

pub fn Season.standing(self) -> Standing { standing_after(@entries, @purse) }
pub fn Season.is_over(self) -> Bool { @standing() is :broke(_) | :finished }
pub fn Season.owns(self, tool: Tool) -> Bool { @entries.any(entry => entry.deal == :tool(tool)) }

// The day that's under way or comes next, or else the last.
pub fn Season.day(self) -> Day {
  match @standing() {
    :morning(day) | :at_work(day) | :broke(day) => day
    :finished => day_count
  }
}

fn standing_after(entries: [Entry], purse: Int) -> Standing {
  latest = entries.last() else return :morning(1)
  match latest.deal {
    :tool(_) => :morning(latest.day)
    :fee => :at_work(latest.day)
    :pay(_) if latest.day == day_count => :finished
    :pay(_) if purse < fee_on(latest.day + 1) => :broke(latest.day + 1)
    :pay(_) => :morning(latest.day + 1)
  }
}

fn Season.allows(self, next: Entry) -> Bool {
  match next.deal {
    :tool(tool) => @standing() == :morning(next.day)
      and not @owns(tool)
      and @purse - tool.price >= fee_on(next.day)
    :fee => @standing() == :morning(next.day)
    :pay(dollars) =>
      @standing() == :at_work(next.day) and 0 <= dollars <= digging_on(next.day).riches()
  }
}

// This is the only way into an account. Returns false if the rules don't allow the entry.
internal fn Season.enter(edit self, entry: Entry) -> Bool {
  claim result == bookkeeping.may_follow(old @entries, entry)
  claim if old @standing() == :at_work(entry.day) and entry.deal == :pay(0) { result }
  claim if result { @entries == old @entries + [entry] } else { identical(self, old self) }

  if not @allows(entry) { return false }
  @entries.push(entry)
  @purse += entry.amount()
  true
}

pub data DayBook { day: Day, tools: List<Tool>, fee: Int, pay: Int }

// The entries of each day that's ended.
pub fn Season.day_books(self) -> List<DayBook> {
  @entries.filter_map(entry => {
    :pay(pay) = entry.deal else return none
    tools = Tool.all.filter(tool => @entries.has(Entry { ..entry, deal: :tool(tool) }))
    DayBook { day: entry.day, tools, fee: fee_on(entry.day), pay }
  })
}

// A saved season is played through again, so it opens only if the rules could have reached it.
internal fn Season.resumed(entries: [Entry]) -> Season? {
  claim if result is some(season) {
    season.entries == entries
  } else {
    not bookkeeping.is_reachable(entries)
  }

  var season = Season()
  for entry in entries {
    if not season.enter(entry) { return none }
  }

  season
}
