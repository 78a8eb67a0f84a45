// The rules for breaks, as the claims about pages state them. 25 beats are 50 ticks.
part of pagination

// The cue's spotlight is before a break at this tick, and its figure isn't.
spec fn is_waiting(entrance: Entrance, tick: Int) -> Bool {
  entrance.cue.start < tick <= entrance.cue.start + entrance.late * ticks_per_beat
}

spec fn is_on_his_way(night: Performance, tick: Int) -> Bool {
  any entrance in night.entrances { is_waiting(entrance, tick) }
}

// The page after a break begins there, or else at the earliest spotlight that's waiting.
spec fn begins_after(night: Performance, tick: Int, start: Int) -> Bool {
  (start == tick
      or any each in night.entrances { is_waiting(each, tick) and each.cue.start == start })
    and every each in night.entrances { not is_waiting(each, tick) or start <= each.cue.start }
}

spec fn is_good_break(night: Performance, tick: Int) -> Bool {
  (tick >= night.song.curtain or night.song.bar_ends.has(tick)) and not is_on_his_way(night, tick)
}

// A page ends with the performance, or else at the last good break in 25 beats, or else after 25.
spec fn ends_well(night: Performance, start: Int, end: Int, finish: Int) -> Bool {
  if finish <= start + 50 { return end == finish }
  start < end <= start + 50
    and (end - start) % 2 == 0
    and if is_good_break(night, end) {
      every beats in 1..26 {
        start + 2 * beats <= end or not is_good_break(night, start + 2 * beats)
      }
    } else {
      end == start + 50 and every beats in 1..26 { not is_good_break(night, start + 2 * beats) }
    }
}

// The pages' unshaded stretches run end to end, from the first tick to `reached`.
spec fn are_breaks(night: Performance, pages: [Page], reached: Int, finish: Int) -> Bool {
  reached == (pages.last()?.end else 0)
    and (pages.is_empty() or pages[0].carry_on == 0)
    and every i in 1..pages.size { pages[i].carry_on == pages[i - 1].end }
    and every page in pages {
      0 <= page.start <= page.carry_on < page.end <= page.start + 50
        and begins_after(night, page.carry_on, page.start)
        and ends_well(night, page.start, page.end, finish)
    }
}

spec fn has_both(page: Page, entrance: Entrance) -> Bool {
  page.start <= entrance.cue.start
    and entrance.cue.start + entrance.late * ticks_per_beat < page.end
}

// Spotlights and figures come in the same order.
proof fn entrances_are_in_order(night: Performance, count: Int) {
  require 0 <= count <= night.entrances.size
  claim every later in 0..count {
    every earlier in 0..later {
      night.entrances[earlier].cue.start < night.entrances[later].cue.start
        and night.entrances[earlier].cue.start + night.entrances[earlier].late * ticks_per_beat
          < night.entrances[later].cue.start + night.entrances[later].late * ticks_per_beat
    }
  }

  if count > 0 { entrances_are_in_order(night, count - 1) }
}
