// Helpers that several modules' tests share.
import ./curtain
import ./notation
import ./performance { Performance }
import ./signs { Sign }
import ./song { Note }

pub fn staged(text: Str) -> Performance { performance.perform(notation.read_song(text)) }

pub fn staged_until(text: Str, bar: Int) -> Performance {
  performance.perform(curtain.after_bar(notation.read_song(text), bar))
}

pub table Beat | text: Str | ticks: Int {
  low          | "G,"      | 2
  tonic        | "C"       | 2
  second       | "D"       | 2
  third        | "E"       | 2
  sharp        | "F#"      | 2
  flat         | "Bb"      | 2
  high         | "C'"      | 2
  long         | "G - -"   | 6
  dotted       | "F -D'"   | 4
  run          | "AB"      | 2
  clipped      | "E."      | 2
  broken       | "D . .E"  | 6
}

// Each note as (start, length, pitch).
fn Beat.notes(self) -> List<(Int, Int, Int)> {
  match self {
    :low => [(0, 2, 55)]
    :tonic => [(0, 2, 60)]
    :second => [(0, 2, 62)]
    :third => [(0, 2, 64)]
    :sharp => [(0, 2, 66)]
    :flat => [(0, 2, 70)]
    :high => [(0, 2, 72)]
    :long => [(0, 6, 67)]
    :dotted => [(0, 3, 65), (3, 1, 74)]
    :run => [(0, 1, 69), (1, 1, 71)]
    :clipped => [(0, 1, 64)]
    :broken => [(0, 2, 62), (5, 1, 64)]
  }
}

pub type RestCount = Int where 0 <= it <= 8

// Its beats of rest come last, and inside the brackets if it has a sign.
pub data Phrase { sign: Sign?, first: Beat, more: List<Beat>, rests: RestCount }

// Writes out a song from generated phrases. It's always well formed, but its cues may clash. Every
// note has a word of its own.
pub fn written_out(phrases: [Phrase]) -> Text {
  var text = "C\nwords: la0\n", note_count = 1
  for phrase in phrases {
    beats = [phrase.first] + phrase.more
    tune = beats.map(beat => beat.text).join(" ")
    line = tune + " .".repeat(phrase.rests)
    text.add(if phrase.sign is some(sign) { "[{sign.mark} {line} ]\n" } else { "{line}\n" })
    words = List.filled_by(beats.sum(beat => beat.notes().size), at => "la{note_count + at}")
    text.add("words: {words.join(" ")}\n")
    note_count += words.size
  }

  text
}

// Moves the signs about so that none is shorter than the one before, which is never refused.
pub fn singable(phrases: [Phrase]) -> List<Phrase> {
  var signs = phrases.filter_map(phrase => phrase.sign).sorted_by(sign => -sign.latest)
  phrases.map(phrase => Phrase {
    ..phrase,
    sign: if phrase.sign is none { none } else { signs.pop() },
  })
}

// A note in plain numbers, so that it can be compared with one that's read off the score.
pub data PlainNote { start: Int, length: Int, pitch: Int, word: Text }

pub data PlainCue { sign: Sign, start: Int, end: Int, line: List<PlainNote> }
pub data PlainSong { notes: List<PlainNote>, cues: List<PlainCue>, curtain: Int }

// What `written_out` means, worked out without any of the program's code.
pub fn meaning_of(phrases: [Phrase]) -> PlainSong {
  var notes: List<PlainNote> = [PlainNote { start: 0, length: 2, pitch: 60, word: "la0" }]
  var cues = List<PlainCue>(), now = 2
  for phrase in phrases {
    (start, first_note) = (now, notes.size)
    for beat in [phrase.first] + phrase.more {
      for (offset, length, pitch) in beat.notes() {
        notes.push(PlainNote { start: now + offset, length, pitch, word: "la{notes.size}" })
      }

      now += beat.ticks
    }

    if phrase.sign is some(sign) {
      cues.push(PlainCue { sign, start, end: now, line: copy notes[first_note..] })
    }

    // His line was over with the last beat in which he sang.
    now += 2 * phrase.rests
  }

  PlainSong { notes, cues, curtain: now }
}

// Like `written_out`, but every beat is a bar, so the curtain can fall inside any line or note.
pub fn barred(phrases: [Phrase]) -> Text {
  written_out(phrases)
    .lines()
    .map(line => if line.starts_with("words:") { copy line } else { line.replace(" ", " | ") })
    .join("\n")
}

// Turns any number into one of the `barred` song's bars, and says what a curtain after it means.
pub fn cut_short(phrases: [Phrase], pick: u16) -> (Int, PlainSong) {
  whole = meaning_of(phrases)
  bar = 1 + Int(pick) % (whole.curtain / 2)
  var notes = List<PlainNote>()
  for note in whole.notes {
    length = List.filled_by(note.length, at => note.start + at).count(tick => tick / 2 < bar)
    if length > 0 { notes.push(PlainNote { ..note, length }) }
  }

  (bar, PlainSong { notes, cues: whole.cues.filter(cue => cue.start / 2 < bar), curtain: 2 * bar })
}

// His lines, each as late as he is on the night.
pub fn echoed(tune: PlainSong, night: Performance) -> List<PlainNote> {
  List
    .filled_by(tune.cues.size, at => delayed(tune.cues[at].line, night.entrances[at].late))
    .flat_map(line => line)
}

pub fn plainly(notes: [Note]) -> List<PlainNote> {
  notes.map(note => PlainNote {
    start: note.start,
    length: note.length,
    pitch: note.spelling.pitch(),
    word: note.syllable?.text else "",
  })
}

pub fn delayed(line: [PlainNote], beats: Int) -> List<PlainNote> {
  line.map(note => PlainNote { ..note, start: note.start + 2 * beats })
}
