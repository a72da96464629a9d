// A load earns one star for any pay, two for half of its gold and three for seven tenths.

// The least pay for one, two and three stars, when all the load's gold is worth `riches`.
pub fn goals(riches: Int) -> [Int; 3] { [1, riches.ceil_div(2), (riches * 7).ceil_div(10)] }

pub fn earned(dollars: Int, riches: Int) -> Int {
  claim if riches > 0 {
    (result >= 1) == (dollars > 0)
      and (result >= 2) == (dollars * 2 >= riches)
      and (result == 3) == (dollars * 10 >= riches * 7)
  }

  goals(riches).count(goal => dollars >= goal)
}

pub fn next_goal(dollars: Int, riches: Int) -> Int? {
  goals(riches).first_where(goal => dollars < goal)
}

expect [0, 1, 500, 501, 700, 701].map(dollars => earned(dollars, 1001)) == [0, 1, 1, 2, 2, 3]
expect next_goal(501, 1001) == 701 and next_goal(701, 1001) is none
