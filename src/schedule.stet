// Chooses how late he is at every cue. The choices are made together, because he has only one
// voice: the sweetest entrance for one line may leave him still singing when the next is due.
import ./signs { Lateness, Sign, max_lateness }

// A number for each lateness, indexed by that lateness.
pub type ByLateness = [Int; max_lateness + 1]

// What the choice needs to know about one cue.
pub data Slot {
  sign: Sign,
  gap: Size,  // The beats from the end of his last line to this cue, both as they're written.
  merits: ByLateness,  // How well each entrance would harmonize.
}

// However promptly he sang the lines before it, he isn't free until `free_after` beats after this
// cue, which is later than its sign allows.
pub data StillSinging { cue_index: Size, free_after: Int }

// A plan gives a lateness for each slot. It's allowed if each is in its sign's range, and he has
// always finished one line by the time he begins the next.
pub spec fn is_allowed(slots: [Slot], plan: [Lateness]) -> Bool {
  plan.size == slots.size
    and every i in 0..slots.size { slots[i].sign.earliest <= plan[i] <= slots[i].sign.latest }
    and every i in 1..slots.size { plan[i - 1] <= slots[i].gap + plan[i] }
}

// The sum of the merits of a plan's first `count` entrances.
pub spec fn total(slots: [Slot], plan: [Lateness], count: Int) -> Int {
  if count <= 0 or count > slots.size or count > plan.size { return 0 }
  total(slots, plan, count - 1) + slots[count - 1].merits[plan[count - 1]]
}

// The ways to be late for one cue, which run from `soonest` to `latest`. Each total is the best sum
// of merits for this cue and all those before it.
data Row { soonest: Lateness, latest: Lateness, totals: ByLateness }

// Returns the lateness with the best total, out of those up to `limit`. A tie goes to the soonest.
fn Row.best_up_to(self, limit: Int) -> Lateness {
  claim result == @soonest or (@soonest < result <= @latest and result <= limit)
  claim every late in @soonest..@latest + 1 {
    if late <= limit { @totals[late] <= @totals[result] }
  }

  claim every late in @soonest..result { @totals[late] < @totals[result] }

  var best = @soonest
  for late in @soonest..@latest + 1 {
    if late <= limit and @totals[late] > @totals[best] { best = late }
  }

  best
}

spec fn follows(previous: Row, slot: Slot, row: Row) -> Bool {
  row.soonest == max(slot.sign.earliest, previous.soonest - slot.gap)
    and row.soonest <= row.latest == slot.sign.latest
    and every late in row.soonest..row.latest + 1 {
      row.totals[late] == slot.merits[late] + previous.totals[previous.best_up_to(late + slot.gap)]
    }
}

// The rows are right for as many slots as there are rows.
spec fn is_table(slots: [Slot], rows: [Row]) -> Bool {
  rows.size <= slots.size
    and (rows.is_empty() or rows[0] == first_row(slots[0]))
    and every i in 1..rows.size { follows(rows[i - 1], slots[i], rows[i]) }
}

// No allowed plan enters sooner than a row says, or has more merit than its total.
proof fn rows_bound_every_plan(slots: [Slot], rows: [Row], plan: [Lateness], index: Int) {
  require is_table(slots, rows), is_allowed(slots, plan), 0 <= index < rows.size
  claim rows[index].soonest <= plan[index] <= rows[index].latest
  claim total(slots, plan, index + 1) <= rows[index].totals[plan[index]]

  if index > 0 { rows_bound_every_plan(slots, rows, plan, index - 1) }
}

// Each lateness is the best that leaves him free for the next.
spec fn is_traced(slots: [Slot], rows: [Row], plan: [Lateness], from: Int) -> Bool {
  plan.size == rows.size == slots.size
    and from >= 0
    and every i in from..plan.size { rows[i].soonest <= plan[i] <= rows[i].latest }
    and every i in from + 1..plan.size {
      plan[i - 1] == rows[i - 1].best_up_to(plan[i] + slots[i].gap)
    }
}

proof fn traced_plan_earns_its_total(slots: [Slot], rows: [Row], plan: [Lateness], index: Int) {
  require is_table(slots, rows), is_traced(slots, rows, plan, 0), 0 <= index < rows.size
  claim total(slots, plan, index + 1) == rows[index].totals[plan[index]]

  if index > 0 { traced_plan_earns_its_total(slots, rows, plan, index - 1) }
}

// If a rival that enters no sooner at `index` has all the merit that its row allows, then it enters
// no sooner at any cue before that.
proof fn traced_plan_is_soonest(
  slots: [Slot],
  rows: [Row],
  plan: [Lateness],
  rival: [Lateness],
  index: Int,
) {
  require is_table(slots, rows), is_traced(slots, rows, plan, 0), is_allowed(slots, rival)
  require 0 <= index < rows.size, plan[index] <= rival[index]
  require total(slots, rival, index + 1) == rows[index].totals[rival[index]]
  claim every i in 0..index + 1 { plan[i] <= rival[i] }

  if index > 0 {
    rows_bound_every_plan(slots, rows, rival, index - 1)
    traced_plan_is_soonest(slots, rows, plan, rival, index - 1)
  }
}

fn first_row(slot: Slot) -> Row {
  Row { soonest: slot.sign.earliest, latest: slot.sign.latest, totals: slot.merits }
}

// Returns none if he can't be free in time.
fn next_row(previous: Row, slot: Slot) -> Row? {
  claim (result is none) == (previous.soonest - slot.gap > slot.sign.latest)
  claim if result is some(row) { follows(previous, slot, row) }

  soonest: Lateness = max(slot.sign.earliest, previous.soonest - slot.gap)
  if soonest > slot.sign.latest { return none }
  var totals = slot.merits
  for late in soonest..slot.sign.latest + 1 {
    totals[late] += previous.totals[previous.best_up_to(late + slot.gap)]
  }

  Row { soonest, latest: slot.sign.latest, totals }
}

fn fill_rows(slots: [Slot]) -> List<Row> {
  claim if succeeds { result.size == slots.size and is_table(slots, result) }
  claim every plan: List<Lateness> {
    if is_allowed(slots, plan) { succeeds }
  }

  var rows = List<Row>()
  for index, slot in slots {
    invariant rows.size == index and is_table(slots, rows)

    if index == 0 {
      rows.push(first_row(slot))
    } else {
      previous = rows[index - 1]
      prove every plan: List<Lateness> {
        if is_allowed(slots, plan) { previous.soonest - slot.gap <= slot.sign.latest }
      } by {
        if is_allowed(slots, plan) { rows_bound_every_plan(slots, rows, plan, index - 1) }
      }

      row = next_row(previous, slot)
        else fail StillSinging { cue_index: index, free_after: previous.soonest - slot.gap }
      rows.push(row)
    }
  }

  rows
}

// Returns a lateness for each slot, with the greatest sum of merits that his one voice allows.
pub fn choose(slots: [Slot]) -> List<Lateness> {
  claim if succeeds { is_allowed(slots, result) }

  // It only fails if no plan is allowed, and no allowed plan is better than the one it returns.
  claim every rival: List<Lateness> {
    if is_allowed(slots, rival) {
      succeeds and total(slots, rival, slots.size) <= total(slots, result, slots.size)
    }
  }

  // No plan that's just as good enters sooner, at any cue.
  claim every rival: List<Lateness> {
    if is_allowed(slots, rival)
        and succeeds
        and total(slots, rival, slots.size) == total(slots, result, slots.size) {
      every i in 0..slots.size { result[i] <= rival[i] }
    }
  }

  rows = fill_rows(slots)
  var plan = List<Lateness>.filled(slots.size, 1), limit = max_lateness
  for index in reverse 0..slots.size {
    invariant is_traced(slots, rows, plan, index)
    invariant limit
      == if index == slots.size { max_lateness } else { plan[index] + slots[index].gap }
    invariant index == slots.size
      or plan[slots.size - 1] == rows[slots.size - 1].best_up_to(max_lateness)

    plan[index] = rows[index].best_up_to(limit)
    limit = plan[index] + slots[index].gap
  }

  prove every rival: List<Lateness> {
    if is_allowed(slots, rival) {
      total(slots, rival, slots.size) <= total(slots, plan, slots.size)
    }
  } by {
    if is_allowed(slots, rival) and slots.size > 0 {
      rows_bound_every_plan(slots, rows, rival, slots.size - 1)
      traced_plan_earns_its_total(slots, rows, plan, slots.size - 1)
    }
  }

  prove every rival: List<Lateness> {
    if is_allowed(slots, rival)
        and total(slots, rival, slots.size) == total(slots, plan, slots.size) {
      every i in 0..slots.size { plan[i] <= rival[i] }
    }
  } by {
    if is_allowed(slots, rival)
        and slots.size > 0
        and total(slots, rival, slots.size) == total(slots, plan, slots.size) {
      rows_bound_every_plan(slots, rows, rival, slots.size - 1)
      traced_plan_earns_its_total(slots, rows, plan, slots.size - 1)
      traced_plan_is_soonest(slots, rows, plan, rival, slots.size - 1)
    }
  }

  plan
}
