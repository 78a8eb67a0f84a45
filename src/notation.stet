// Reads the notation, which README.md describes.
import ./signs
import ./song { Accidental, Cue, Letter, Note, Octave, Song, Spelling, Syllable, Tempo }
import ./song { is_cue_of, is_melody, is_well_formed, ticks_per_beat }

// What's wrong with a song, in words for its author.
pub data Mistake { line_number: Int, message: Text }

// What a whole beat, or half of one, holds.
type Symbol = note(Spelling) | hold | rest

// Reads the symbol at the start of `text`, and returns it with the text that follows it.
fn read_symbol(text: Str) -> (Symbol, Str)? {
  if text.strip_prefix("-") is some(after) { return (:hold, after) }
  if text.strip_prefix(".") is some(after) { return (:rest, after) }
  letter = try Letter.all.first_where(each => text.starts_with(each.name.upper_ascii()))
  (accidental, after_accidental) = match text.get(1) else ' ' {
    '#' => (Accidental.sharp, 2)
    'b' => (Accidental.flat, 2)
    else => (Accidental.natural, 1)
  }

  octave: Octave = match text.get(after_accidental) else ' ' {
    '\'' => 1
    ',' => -1
    else => 0
  }

  (:note(Spelling { letter, accidental, octave }), text[after_accidental + octave.abs()..])
}

// Returns what happens in each half of a beat.
fn read_beat(word: Str) -> [Symbol; 2]? {
  (first, after_first) = try read_symbol(word)
  if after_first.is_empty() {
    return [first, if first is :rest { :rest } else { :hold }]
  }

  (second, after_second) = try read_symbol(after_first)
  if after_second.is_empty() { [first, second] } else { none }
}

// Splits words at spaces and hyphens. A lone _ gives none, as its note has no syllable of its own.
// However a hyphen is spaced, it joins the syllable just before it to the next.
fn read_syllables(words: Str) -> List<Syllable?> {
  var syllables = List<Syllable?>()
  for word in words.words() {
    for index, part in word.split('-').list() {
      follows_hyphen = index > 0
      if follows_hyphen and edit syllables.last() is some(some(before)) { before.ends_word = false }
      if part.is_empty() { continue }
      syllables.push(if part == "_" { none } else { Syllable { text: part, ends_word: true } })
    }
  }

  syllables
}

// A cue whose ] hasn't been reached.
data OpenCue { sign: signs.Sign, start: Int, first_note: Size, line_number: Int }

// A cue's notes are copied at the very end, since their words come on a later line. `end` is where
// its ] stands, which may be after his line is over.
data ClosedCue { opening: OpenCue, end: Int, end_note: Size }

// The notes from `first_note` on are those since the cue's [, and the first of them is right at it.
spec fn opens(cue: OpenCue, notes: [Note], now: Int) -> Bool {
  0 <= cue.start <= now
    and cue.start % ticks_per_beat == 0
    and cue.first_note <= notes.size
    and every i, note in notes { (i >= cue.first_note) == (note.start >= cue.start) }
    and (cue.start == now
      or (cue.first_note < notes.size and notes[cue.first_note].start == cue.start))
}

// The notes before `end_note` are those before the cue's ], and none is held past it.
spec fn closes(cue: ClosedCue, notes: [Note]) -> Bool {
  opens(cue.opening, notes, cue.end)
    and cue.opening.start < cue.end
    and cue.end % ticks_per_beat == 0
    and cue.opening.first_note < cue.end_note <= notes.size
    and every i, note in notes {
      if i < cue.end_note { note.start + note.length <= cue.end } else { cue.end <= note.start }
    }
}

type Reader {
  song: Song = Song {},
  open_cue: OpenCue? = none,
  closed_cues: List<ClosedCue> = [],
  line_number: Int = 0,
  settings_seen: List<Text> = [],
  wordless_from: Size? = none,  // The first note of the last line of tune, until it's given words.
}
  claim @song.curtain >= 0 and is_melody(@song.notes, 0, @song.curtain)
  claim (@song.bar_ends.last() else 0) <= @song.curtain
  claim if @open_cue is some(cue) { opens(cue, @song.notes, @song.curtain) }
  claim every cue in @closed_cues {
    closes(cue, @song.notes) and cue.end <= (@open_cue?.start else @song.curtain)
  }
  claim every later in 0..@closed_cues.size {
    every earlier in 0..later {
      @closed_cues[earlier].end <= @closed_cues[later].opening.start
    }
  }

spec fn Reader.is_on_beat(self) -> Bool { @song.curtain % ticks_per_beat == 0 }

spec fn Reader.is_at_bar_line(self) -> Bool { (@song.bar_ends.last() else 0) == @song.curtain }

fn Reader.mistake(self, take message: Text) -> Mistake {
  Mistake { line_number: @line_number, message }
}

fn Reader.add_tick(edit self, symbol: Symbol) {
  claim if succeeds { @song.curtain == old @song.curtain + 1 }

  now = @song.curtain
  if @open_cue?.start == now and symbol is not :note(_) {
    fail @mistake("his line has to begin with a note")
  }

  match symbol {
    :note(spelling) => @song.notes.push(Note { start: now, length: 1, spelling })
    :hold => {
      if @song.notes.last()?.end() != now { fail @mistake("there's no note for this - to hold") }
      if @closed_cues.last()?.end == now { fail @mistake("a note can't be held past a ]") }
      @song.notes[@song.notes.size - 1].length += 1
    }
    :rest => {}
  }

  @song.curtain += 1
}

fn Reader.add_beat(edit self, word: Str) {
  claim if succeeds { @song.curtain == old @song.curtain + ticks_per_beat }

  halves = read_beat(word) else fail @mistake(
    "\"{word}\" isn't a beat. Write one like C, F#, Bb, G, or C', or two like CD"
  )
  for symbol in halves { @add_tick(symbol) }
}

fn Reader.end_bar(edit self) {
  if @song.curtain > (@song.bar_ends.last() else 0) { @song.bar_ends.push(@song.curtain) }
}

fn Reader.begin_cue(edit self, mark: Str) {
  proved require @is_on_beat()

  if @open_cue is not none {
    fail @mistake("this cue begins before the last one has its ]")
  }

  sign = signs.from_mark(mark) else {
    marks = signs.Sign.all.map(each => "[{each.mark}").join(" ")
    fail @mistake("a cue has to begin with one of these signs: {marks}")
  }

  @open_cue = OpenCue {
    sign,
    start: @song.curtain,
    first_note: @song.notes.size,
    line_number: @line_number,
  }
}

fn Reader.end_cue(edit self) {
  proved require @is_on_beat()

  opening = @open_cue.take() else fail @mistake("this ] has no cue to end")
  if opening.start == @song.curtain { fail @mistake("this cue gives him nothing to sing") }
  @closed_cues.push(ClosedCue { opening, end: @song.curtain, end_note: @song.notes.size })
}

fn Reader.add_tune(edit self, line: Str) {
  proved require @is_on_beat()
  claim if succeeds { @is_on_beat() and @is_at_bar_line() }

  @wordless_from = @song.notes.size
  for word in line.replace("|", " | ").replace("]", " ] ").replace("[", " [").words() {
    if word == "|" {
      @end_bar()
    } else if word == "]" {
      @end_cue()
    } else if word.strip_prefix("[") is some(after) {
      // His first beat may follow the sign without a space.
      mark = after.first_bytes(1)
      @begin_cue(mark)
      if after.size > mark.size { @add_beat(after[mark.size..]) }
    } else {
      @add_beat(word)
    }
  }

  @end_bar()
}

fn Reader.add_words(edit self, words: Str) {
  first = @wordless_from.take() else fail @mistake("these words have no line of tune above them")
  syllables = read_syllables(words)
  note_count = @song.notes.size - first
  if syllables.size != note_count {
    written = syllables.size.with_noun("syllable", "syllables")
    fail @mistake("the words have {written}, for {note_count.with_noun("note", "notes")}")
  }

  for index, syllable in syllables { @song.notes[first + index].syllable = syllable }
}

fn Reader.set(edit self, name: Str, value: Str) {
  if @settings_seen.has(name) { fail @mistake("the {name} is given twice") }
  @settings_seen.push(name)
  match name {
    "title" => @song.title = value
    "tempo" => {
      number = value.to_int() else fail @mistake("the tempo has to be a whole number")
      @song.tempo = Tempo.of(number) else fail @mistake("the tempo has to be from 30 to 240")
    }
    "seed" => @song.seed = value.to_int() else fail @mistake("the seed has to be a whole number")
    else => fail @mistake("expected title:, tempo:, seed: or words:, but found \"{name}:\"")
  }
}

fn Reader.add_line(edit self, line: Str) {
  proved require @is_on_beat(), @is_at_bar_line()
  claim if succeeds { @is_on_beat() and @is_at_bar_line() }

  if line.is_empty() or line.starts_with("#") { return }
  match line.cut(':') {
    ("words", some(words)) => @add_words(words)
    (name, some(value)) => @set(name, value.trim())
    (_, none) => @add_tune(line)
  }
}

fn cue_of(cue: ClosedCue, tune: Song) -> Cue {
  proved require closes(cue, tune.notes), is_melody(tune.notes, 0, tune.curtain)
  claim result.start == cue.opening.start and result.end <= cue.end
  claim result.notes == tune.notes.filter(note => cue.opening.start <= note.start < cue.end)
  claim is_cue_of(result, tune.notes)

  Cue {
    sign: cue.opening.sign,
    start: cue.opening.start,
    end: tune.notes[cue.end_note - 1].end().round_up(ticks_per_beat),
    notes: copy tune.notes[cue.opening.first_note..cue.end_note],
    line_number: cue.opening.line_number,
  }
}

fn Reader.finish(self) -> Song {
  proved require @is_at_bar_line()
  claim if succeeds { is_well_formed(result) }

  if @open_cue is some(cue) {
    fail Mistake { line_number: cue.line_number, message: "this cue has no ] to end it" }
  }

  if @song.notes.is_empty() {
    fail Mistake { line_number: 1, message: "the song has no notes" }
  }

  Song { ..@song, cues: @closed_cues.map(cue => cue_of(cue, @song)) }
}

pub fn read_song(source: [u8]) -> Song {
  claim if succeeds { is_well_formed(result) }

  var reader = Reader {}
  for line in source.split('\n') {
    reader.line_number += 1
    text = line.utf8() else fail reader.mistake("this line isn't UTF-8")
    reader.add_line(text.trim_prefix("\u{feff}").trim())
  }

  reader.finish()
}
