// How much room the strip leaves for its text. The viewer chooses the font, so these are generous
// guesses. Each is in the score's units, for the size that blocks/style.svg gives that kind of
// text. A page's text has several sizes, and is measured by page_lettering.stet.

// This allows for the widest letter of a wide font.
const title_letter_units = 56

const caption_letter_units = 11

// A syllable may be squeezed, so its guess is closer.
table syllable_letter_units(letter: Char) -> Int {
  '.' or ',' or '!' or '-' => 8
  '\'' or '’'              => 8
  'i' or 'j' or 'l' or 'I' => 8
  'f' or 't'               => 8
  'r' or 's' or 'z'        => 10
  'm' or 'w' or 'M' or 'W' => 20
  'a'..='z'                => 13
  '\u{0}'..='\u{1fff}'     => 16
  else                     => 20
}

pub fn title_width(text: Str) -> Int { title_letter_units * text.char_count() }

pub fn caption_width(text: Str) -> Int { caption_letter_units * text.char_count() }

pub fn syllable_width(text: Str) -> Int { text.char_list().sum(syllable_letter_units) }
