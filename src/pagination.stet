// Breaks a performance into pages, so that each cue can be seen whole on one of them.
part proofs/pagination

import ./performance { Entrance, Performance }
import ./song { ticks_per_beat }

// A page holds 25 beats, which is one more than he can be late.
pub const page_ticks = 25 * ticks_per_beat

// A page shows the ticks `start..end`. It repeats those before `carry_on` from the page before.
pub data Page { start: Int, carry_on: Int, end: Int }

pub fn Page.repeats(self) -> Bool { @start < @carry_on }

pub fn Page.has(self, tick: Int) -> Bool { @start <= tick < @end }

// The page has both the spotlight and the figure.
pub fn Page.shows_whole(self, entrance: Entrance) -> Bool {
  @has(entrance.cue.start) and @has(entrance.start())
}

// The indexes of the entrances that have a spotlight or a figure on the page.
pub fn Page.cues(self, entrances: [Entrance]) -> List<Int> {
  first = entrances.partition_point(entrance => entrance.start() < @start)
  after = entrances.partition_point(entrance => entrance.cue.start < @end)
  List.filled_by(after - first, offset => first + offset)
}

pub fn Page.whole_cues(self, entrances: [Entrance]) -> List<Int> {
  @cues(entrances).filter(index => @shows_whole(entrances[index]))
}

// If he's on his way at a break, returns the earliest spotlight that he has yet to answer.
fn waiting_spotlight(night: Performance, tick: Int) -> Int? {
  claim (result is not none) == is_on_his_way(night, tick)
  claim begins_after(night, tick, result else tick)

  proof entrances_are_in_order(night, night.entrances.size)
  arrived = night.entrances.partition_point(entrance => entrance.start() < tick)
  next = try night.entrances.get(arrived)
  if next.cue.start < tick { next.cue.start } else { none }
}

fn page_end(night: Performance, bar_lines: Set<Int>, start: Int, finish: Int) -> Int {
  proved require every tick: Int { bar_lines.has(tick) == night.song.bar_ends.has(tick) }
  claim ends_well(night, start, result, finish)

  if finish <= start + page_ticks { return finish }
  for beats in reverse 1..page_ticks / ticks_per_beat + 1 {
    invariant every later in beats..26 { not is_good_break(night, start + 2 * later) }

    tick = start + beats * ticks_per_beat
    is_break = tick >= night.song.curtain or bar_lines.has(tick)
    if is_break and waiting_spotlight(night, tick) is none { return tick }
  }

  start + page_ticks
}

pub fn paginate(night: Performance) -> List<Page> {
  claim are_breaks(night, result, night.end(), night.end())

  // Every tick is unshaded on exactly one page.
  claim every tick in 0..night.end() { result.count(page => page.carry_on <= tick < page.end) == 1 }

  // Each cue's spotlight and figure are together on exactly one page.
  claim every entrance in night.entrances { result.count(page => has_both(page, entrance)) == 1 }

  proof entrances_are_in_order(night, night.entrances.size)
  (bar_lines, finish) = (Set.of(night.song.bar_ends), night.end())
  var pages = List<Page>(), carry_on = 0
  while carry_on < finish {
    invariant 0 <= carry_on <= finish and are_breaks(night, pages, carry_on, finish)
    invariant every tick in 0..finish {
      pages.count(page => page.carry_on <= tick < page.end) == if tick < carry_on { 1 } else { 0 }
    }

    invariant every entrance in night.entrances {
      pages.count(page => has_both(page, entrance))
        == if entrance.cue.start + entrance.late * ticks_per_beat < carry_on { 1 } else { 0 }
    }

    start = waiting_spotlight(night, carry_on) else carry_on
    end = page_end(night, bar_lines, start, finish)
    pages.push(Page { start, carry_on, end })
    carry_on = end
  }

  pages
}

// The number of the page that shows the entrance whole. It's the first to reach his figure.
pub fn whole_on(pages: [Page], entrance: Entrance) -> Int {
  1 + pages.partition_point(page => page.end <= entrance.start())
}
