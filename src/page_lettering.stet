// The text on a page. The viewer chooses the font, and a page can't be widened to allow for that as
// the strip is. So every text is told how wide to be, and takes the same room in any font.
import markup

// A millimetre is 8.8 units, so this is just over 8 points.
pub const smallest = 25

type FontSize = Int where smallest <= it

pub table Style | anchor: Str | weight: Str | slant: Str {
  song_title    | "start"     | "bold"      | "normal"
  page_number   | "end"       | "bold"      | "normal"
  legend        | "end"       | "normal"    | "italic"
  cue_number    | "middle"    | "bold"      | "normal"
  ruler_label   | "middle"    | "normal"    | "italic"
  bar_number    | "start"     | "normal"    | "italic"
  syllable      | "middle"    | "normal"    | "normal"
  sign          | "middle"    | "bold"      | "normal"
  cue_heading   | "start"     | "bold"      | "normal"
  caption       | "start"     | "normal"    | "italic"
  closing       | "start"     | "bold"      | "italic"
}

// Roughly how wide a letter is in a book font, in hundredths of the font's size.
table letter_hundredths(letter: Char) -> Int {
  ' ' or '.' or ',' or ':' or ';'  => 27
  '\'' or '’' or 'i' or 'j' or 'l' => 28
  'f' or 't' or 'r' or 'I'         => 34
  '(' or ')' or '!' or '-'         => 35
  's' or 'J'                       => 42
  'a' or 'c' or 'e' or 'z' or '?'  => 47
  'm' or 'w'                       => 79
  'M' or 'W' or '@'                => 96
  'A'..='Z' or '&'                 => 71
  '\u{300}'..='\u{36f}'            => 1  // An accent on the letter before.
  '\u{0}'..='\u{1fff}'             => 53
  else                             => 100
}

// The width that the text takes when it has room. A viewer shows a run of spaces as one.
pub fn Style.width(self, text: Str, size: FontSize = smallest) -> Int {
  hundredths = text.words().list().join(" ").char_list().sum(letter_hundredths)
  (hundredths * size * if @weight == "bold" { 108 } else { 100 }).ceil_div(100 * 100)
}

// Sets the text with its baseline at `y`, and squeezes it if it's wider than `room`.
pub fn Style.set(self, text: Str, x: Int, y: Int, room: Int, size: FontSize = smallest) -> Html {
  width = min(@width(text, size), room)
  """
    <text class="{@name}" x="{x}" y="{y}" font-size="{size}" font-weight="{@weight}" font-style="{@slant}" text-anchor="{@anchor}" textLength="{width}" lengthAdjust="spacingAndGlyphs">{text}</text>

    """
}

test "a text keeps its own width unless it hasn't room" {
  expect Style.legend.set("one  two", 0, 0, 500).text().contains("textLength=\"87\"")
  expect Style.legend.set("one two", 0, 0, 50).text().contains("textLength=\"50\"")
}
