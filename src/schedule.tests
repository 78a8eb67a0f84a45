fn slot(sign: Sign, gap: Size, favorites: [(Int, Int)] = []) -> Slot {
  var merits: ByLateness = [0; max_lateness + 1]
  for (late, merit) in favorites { merits[late] = merit }
  Slot { sign, gap, merits }
}

test "he takes the best entrance that his sign allows, and the soonest of equals" {
  expect choose([slot(:door, 0, [(6, 99), (8, 5), (10, 99)])]) == [8]
  expect choose([slot(:door, 0, [(7, -1)])]) == [8]
  expect choose([slot(:snail, 0)]) == [17]
  expect choose([]).is_empty()
}

test "he gives up a good entrance to be free for a better one" {
  first = slot(:grandmother, 0, [(6, 3)])
  expect choose([first, slot(:grandmother, 0, [(4, 9)])]) == [4, 4]
  expect choose([first, slot(:grandmother, 2, [(4, 9)])]) == [6, 4]
}

test "he may begin one line just as he ends another, but no sooner" {
  expect choose([slot(:snail, 0), slot(:wrong_way, 14)]) == [17, 3]
  expect choose([slot(:snail, 0), slot(:wrong_way, 13)]) fails StillSinging {
    cue_index: 1,
    free_after: 4,
  }
}

// Lists every way to be late for the slots, where he's busy for `busy` beats past his last line's
// written end.
fn every_plan(slots: [Slot], busy: Int = 0) -> List<List<Int>> {
  first = slots.first() else return [[]]
  var plans = List<List<Int>>()
  for late in first.sign.earliest..=first.sign.latest {
    if first.gap + late < busy { continue }
    for rest in every_plan(slots[1..], late) { plans.push([Int(late)] + rest) }
  }

  plans
}

fn sum_of_merits(slots: [Slot], plan: [Int]) -> Int {
  var sum = 0
  for index, late in plan { sum += slots[index].merits[late] }
  sum
}

type SmallGap = Int where 0 <= it <= 20

test "matches trying every plan" (drawn: List<(Sign, SmallGap, [i8; 25])>) {
  slots = drawn.first_items(4).map(
    ((sign, gap, merits)) => slot(sign, gap, List.filled_by(25, late => (late, Int(merits[late]))))
  )
  plans = every_plan(slots)
  if plans.is_empty() {
    expect choose(slots) fails StillSinging { .. }
    return
  }

  chosen = choose(slots).map(late => Int(late))
  expect plans.has(chosen)
  expect plans.all(plan => sum_of_merits(slots, plan) <= sum_of_merits(slots, chosen))
}
