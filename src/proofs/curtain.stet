// The lemmas behind the claim that a song which is cut short can be performed.
part of curtain

proof fn cues_are_in_order(written: Song, count: Int) {
  require is_well_formed(written), 0 <= count <= written.cues.size
  claim every later in 0..count {
    every earlier in 0..later { written.cues[earlier].end <= written.cues[later].start }
  }

  if count > 0 { cues_are_in_order(written, count - 1) }
}

proof fn line_is_shared(cue: Cue, sung: [Note], written: [Note], curtain: Int) {
  require is_cue_of(cue, written), is_tune_until(sung, written, curtain)
  claim shares_line(cue, sung, curtain)
}

proof fn short_song_is_performable(short: Song, written: Song) {
  require is_well_formed(written), short.notes.size > 0
  require is_tune_until(short.notes, written.notes, short.curtain)
  require short.cues == written.cues.filter(cue => cue.start < short.curtain)
  claim is_performable(short)

  cues_are_in_order(written, written.cues.size)
  prove every cue in short.cues { shares_line(cue, short.notes, short.curtain) } by {
    line_is_shared(cue, short.notes, written.notes, short.curtain)
  }
}
