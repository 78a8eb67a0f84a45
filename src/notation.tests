import ./helpers { Phrase, meaning_of, plainly, written_out }

// Each note as (start, length, pitch).
fn notes_of(text: Str) -> List<(Int, Int, Int)> {
  read_song(text).notes.map(note => (note.start, note.length, Int(note.spelling.pitch())))
}

fn complaint(text: Str) -> Text {
  _ = read_song(text) catch e { return "{e.line_number}: {e.message}" }
  "accepted"
}

test "a word is a beat, which can be held, rested or split" {
  expect notes_of("C D - . E") == [(0, 2, 60), (2, 4, 62), (8, 2, 64)]
  expect notes_of("CD -E .F G.") == [(0, 1, 60), (1, 2, 62), (3, 1, 64), (5, 1, 65), (6, 1, 67)]
  expect notes_of("C |\n- D") == [(0, 4, 60), (4, 2, 62)]
}

test "sharps, flats and octaves" {
  expect notes_of("F# Bb G, C' Eb' BbB").map(note => note.2) == [66, 70, 55, 72, 75, 70, 71]
}

test "a bar ends at a bar line or with its line, and is never empty" {
  tune = read_song("| C |D E F||\nG - .")
  expect tune.bar_ends == [2, 8, 14]
  expect tune.curtain == 14
}

test "settings, comments, and a file from another system" {
  tune =
    read_song("\u{feff}title: Peas: A Lament\r\n# Slowly: please\r\n\r\ntempo: 30\r\nseed: -4\r\nC")
  expect (tune.title, Int(tune.tempo), tune.seed) == ("Peas: A Lament", 30, -4)
}

test "words go with the line of tune above them" {
  tune = read_song("C\nD E F G\nwords: Tur-nip _ soup")
  expect tune.notes.map(note => note.syllable) == [
    none,
    Syllable { text: "Tur", ends_word: false },
    Syllable { text: "nip", ends_word: true },
    none,
    Syllable { text: "soup", ends_word: true },
  ]
}

test "a mistake is named, with its line" {
  expect complaint("") == "1: the song has no notes"
  expect complaint(". .") == "1: the song has no notes"
  expect complaint("- C") == "1: there's no note for this - to hold"
  expect complaint("C\n. -") == "2: there's no note for this - to hold"
  expect complaint("C\ntempo: 241") == "2: the tempo has to be from 30 to 240"
  expect complaint("tempo: brisk") == "1: the tempo has to be a whole number"
  expect complaint("seed: pea") == "1: the seed has to be a whole number"
  expect complaint("seed: 1\nseed: 2") == "2: the seed is given twice"
  expect complaint("key: G") == "1: expected title:, tempo:, seed: or words:, but found \"key:\""
  expect complaint("words: la") == "1: these words have no line of tune above them"
  expect complaint("C\nwords: la\nwords: la") == "3: these words have no line of tune above them"
  expect complaint("C D\nwords: la") == "2: the words have 1 syllable, for 2 notes"
  expect complaint("C D\nwords: - la -") == "2: the words have 1 syllable, for 2 notes"
}

test "a cue holds his line with its words, and may run over several lines" {
  tune = read_song("C [~ D -\nwords: a b\nEF .][#G]\nwords: c d e")
  expect tune.cues.map(cue => (cue.sign.mark, cue.start, cue.end, cue.line_number))
    == [("~", 2, 8, 1), ("#", 10, 12, 3)]
  expect tune.cues[0].notes == tune.notes[1..4]
  expect tune.cues[1].notes == tune.notes[4..]
  expect tune.cues[0].notes[2].syllable?.text == "d"
}

test "a song reads as it was meant, with each cue between its brackets" (phrases: List<Phrase>) {
  (tune, meant) = (read_song(written_out(phrases)), meaning_of(phrases))
  expect plainly(tune.notes) == meant.notes and tune.curtain == meant.curtain
  expect tune.cues.map(cue => (cue.sign, cue.start, cue.end, plainly(cue.notes)))
    == meant.cues.map(cue => (cue.sign, cue.start, cue.end, cue.line))
}

// The report, the score and the sound are made from nothing but the song that's read.
test "a ] can be moved past any whole beats of rest" (phrases: List<Phrase>) {
  var text = written_out(phrases)
  tune = read_song(text)
  while text.contains(" . ]") {
    text = text.replace(" . ]", " ] .")
    expect read_song(text) == tune
  }
}

test "a mistake in a cue is named, with its line" {
  expect complaint("C\n[~ D\nE") == "2: this cue has no ] to end it"
  expect complaint("C ]") == "1: this ] has no cue to end"
  expect complaint("[~ C [? D ] ]") == "1: this cue begins before the last one has its ]"
  expect complaint("C [~ ]") == "1: this cue gives him nothing to sing"
  expect complaint(each("C [~ - D ]", "[~ .D ]")) == "1: his line has to begin with a note"
  expect complaint("[~ C ] -") == "1: a note can't be held past a ]"
  expect complaint(each("[ C ]", "[! C ]", "[é C ]", "[C ]"))
    == "1: a cue has to begin with one of these signs: [? [~ [# [& [^ [@"
}

test "a word that isn't a beat is refused" {
  word = each("H", "c", "CDE", "C''", "C##", "C'#", "é", "Cé")
  expect complaint("C {word}").starts_with("1: \"{word}\" isn't a beat")
}

const sample = "title: T\ntempo: 90\n# c\n[~ C# D, | -E ] .Bb'\nwords: a-b _ é\n"

test "a damaged song is read or refused, and never crashes" (position: u16, new_byte: u8?) {
  var bytes = copy sample.bytes
  index = Int(position) % bytes.size
  if new_byte is some(byte) { bytes[index] = byte } else { bytes.truncate(index) }
  _ = complaint(bytes.utf8_lossy())
}
