import ./assay
import ./dig { Dig }
import ./flight { Luck, opening_aim }
import ./grains { Grain }
import ./layouts { fines, lay_out, lumpy_gold, several }
import ./round { grains_at }
import ./survey { Survey }

fn at_the_gulch(piles: [List<Grain>], tosses: round.TossCount = 8) -> Dig {
  Dig.resumed(:gulch, lay_out(:gulch, piles), tosses) else panic("the layout doesn't fit")
}

// The six blankets' counts, and then the desert's.
fn counts(dig: Dig) -> List<Int> {
  Survey(dig).heaps.map(heap => heap.count) + [Survey(dig).lost]
}

test "after the eighth toss, the screen can make a poor blanket pass" {
  var dig = at_the_gulch([lumpy_gold()])
  expect assay.purity(grains_at(dig.round.ground, :blanket(1))) == 48
  expect dig.use_tool(:screen, 1) == :moved(3) and counts(dig) == [11, 0, 0, 0, 0, 0, 589]
  expect assay.purity(grains_at(dig.round.ground, :blanket(1))) == 76
  expect dig.send_to_assayer(1) and dig.report()?.assay.verdict == :paid(152)
}

test "the screen takes 300 grains but not 301, needs one over 4.5 mm, and works once" {
  small = fines(:gulch).filter(grain => grain.size < 45)
  lump = several(1, :pyrite, 46)
  var dig = at_the_gulch([small[..300] + lump])
  expect dig.use_tool(:screen, 1) == :refused(:too_many_grains) and dig.spent.is_empty()

  dig = at_the_gulch([small[..299] + lump, several(1, :pyrite, 45), lump])
  expect dig.use_tool(:screen, 2) == :refused(:nothing_to_move)
  expect dig.use_tool(:screen, 1) == :moved(1)
  expect dig.use_tool(:screen, 3) == :refused(:spent) and counts(dig) == [299, 1, 1, 0, 0, 0, 299]
}

test "the broom sweeps a blanket onto the one to its left, once, and leaves the screen its turn" {
  var dig = at_the_gulch([several(2, :gold, 13), several(5, :dust, 14), lumpy_gold()], tosses: 1)
  expect dig.use_tool(:broom, 1) == :refused(:first_blanket)
  expect dig.use_tool(:broom, 4) == :refused(:nothing_to_move)
  expect dig.use_tool(:broom, 3) == :moved(14) and counts(dig) == [2, 19, 0, 0, 0, 0, 579]
  expect dig.use_tool(:broom, 2) == :refused(:spent)
  expect dig.use_tool(:screen, 2) == :moved(3) and dig.tosses_left() == 7
}

test "screening out the last grain is a bust" {
  var dig = at_the_gulch([several(2, :pyrite, 46)], tosses: each(1, 8))
  expect dig.use_tool(:screen, 1) == :moved(2) and dig.phase() == :bust
}

test "no tool works during a toss, or after the assay" {
  tool = each(Tool.all)
  var dig = at_the_gulch([several(1, :dust, 14), lumpy_gold()], tosses: 7)
  expect dig.toss(1, opening_aim, 0.0, List.filled(600, Luck {}))
  expect dig.use_tool(tool, 2) == :refused(:in_the_air)
  dig.let_fall(60.0)
  expect dig.send_to_assayer(2) and dig.use_tool(tool, 2) == :refused(:day_is_over)
}
