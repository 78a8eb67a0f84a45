// Chooses how late he is at every cue. The choices are made together, because he has only one
// voice: the sweetest entrance for one line may leave him still singing when the next is due.
import ./signs { Lateness, Sign, max_lateness }

// A number for each lateness, indexed by that lateness.
pub type ByLateness = [Int; max_lateness + 1]

// What the choice needs to know about one cue.
pub data Slot {
  sign: Sign,
  gap: Size,  // The beats from the end of his last line to this cue, both as they're written.
  merits: ByLateness,  // How well each entrance would harmonize.
}

// However promptly he sang the lines before it, he isn't free until `free_after` beats after this
// cue, which is later than its sign allows.
pub data StillSinging { cue_index: Size, free_after: Int }

// The ways to be late for one cue, which run from `soonest` to `latest`. Each total is the best sum
// of merits for this cue and all those before it.
data Row { soonest: Lateness, latest: Lateness, totals: ByLateness }

// Returns the lateness with the best total, out of those up to `limit`. A tie goes to the soonest.
fn Row.best_up_to(self, limit: Int) -> Lateness {
  var best = @soonest
  for late in @soonest..@latest + 1 {
    if late <= limit and @totals[late] > @totals[best] { best = late }
  }

  best
}

fn first_row(slot: Slot) -> Row {
  Row { soonest: slot.sign.earliest, latest: slot.sign.latest, totals: slot.merits }
}

// Returns none if he can't be free in time.
fn next_row(previous: Row, slot: Slot) -> Row? {
  soonest: Lateness = max(slot.sign.earliest, previous.soonest - slot.gap)
  if soonest > slot.sign.latest { return none }
  var totals = slot.merits
  for late in soonest..slot.sign.latest + 1 {
    totals[late] += previous.totals[previous.best_up_to(late + slot.gap)]
  }

  Row { soonest, latest: slot.sign.latest, totals }
}

fn fill_rows(slots: [Slot]) -> List<Row> {
  var rows = List<Row>()
  for index, slot in slots {
    if index == 0 {
      rows.push(first_row(slot))
    } else {
      previous = rows[index - 1]
      row = next_row(previous, slot)
        else fail StillSinging { cue_index: index, free_after: previous.soonest - slot.gap }
      rows.push(row)
    }
  }

  rows
}

// Returns a lateness for each slot, with the greatest sum of merits that his one voice allows.
pub fn choose(slots: [Slot]) -> List<Lateness> {
  rows = fill_rows(slots)
  var plan = List<Lateness>.filled(slots.size, 1), limit = max_lateness
  for index in reverse 0..slots.size {
    plan[index] = rows[index].best_up_to(limit)
    limit = plan[index] + slots[index].gap
  }

  plan
}
