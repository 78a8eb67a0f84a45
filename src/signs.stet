// The signs for what detains the broccoli, and how late each one makes him.

// The greatest lateness that any sign stands for, in beats.
pub const max_lateness = 24

// How many beats after his cue he enters. There's no way to write "on time".
pub type Lateness = Int where 1 <= it <= max_lateness

pub table Sign | mark: Str | earliest: Lateness | latest: Lateness | reason: Str {
  wrong_way    | "?"       | 1                  | 3                | "facing the wrong way"
  grandmother  | "~"       | 4                  | 6                | "waving to his grandmother"
  door         | "#"       | 7                  | 9                | "stuck in the door"
  shoelace     | "&"       | 10                 | 12               | "tying his shoelace"
  scenery      | "^"       | 13                 | 16               | "mistaken for a tree"
  snail        | "@"       | 17                 | 24               | "giving way to a snail"
}

// Each sign has a mark of its own, and a range that no other sign shares any part of.
claim every sign: Sign { sign.earliest < sign.latest }

claim every one: Sign {
  every other: Sign {
    if one != other {
      one.mark != other.mark and (one.latest < other.earliest or other.latest < one.earliest)
    }
  }
}

pub fn from_mark(mark: Str) -> Sign? { Sign.all.first_where(sign => sign.mark == mark) }

// Lists the signs, one on each line.
pub fn legend() -> Text {
  var text = ""
  for sign in Sign.all {
    text.add("[{sign.mark}  {sign.reason.pad_end(27)}{sign.earliest} to {sign.latest} beats late\n")
  }

  text
}

test "a mark names its sign" {
  sign = each(Sign.all)
  expect from_mark(sign.mark) == sign
}

expect from_mark("!") is none
