// Helpers that several modules' tests share.
import ./notation
import ./performance { Performance }
import ./signs { Sign }

pub fn staged(text: Str) -> Performance { performance.perform(notation.read_song(text)) }

pub table Beat | text: Str {
  low          | "G,"
  tonic        | "C"
  second       | "D"
  third        | "E"
  sharp        | "F#"
  high         | "C'"
  long         | "G - -"
  run          | "AB"
  clipped      | "E."
}

pub data Phrase { sign: Sign?, first: Beat, more: List<Beat>, has_rest: Bool }

// Writes out a song from generated phrases. It's always well formed, but its cues may clash.
pub fn written_out(phrases: [Phrase]) -> Text {
  var text = "C\n"
  for phrase in phrases {
    beats = ([phrase.first] + phrase.more).map(beat => beat.text).join(" ")
    line = if phrase.has_rest { "{beats} ." } else { beats }
    text.add(if phrase.sign is some(sign) { "[{sign.mark} {line} ]\n" } else { "{line}\n" })
  }

  text
}
