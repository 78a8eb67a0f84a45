// Looks at a finished score or page as a viewer would, knowing nothing of how it was drawn.
import ./helpers { PlainNote }

pub data Element {
  name: Text,
  attributes: Map<Text, Text>,
  text: Text,
  origin: (Int, Int),  // Where its own and its groups' translations put (0, 0).
  parent: Size?,
}

pub fn number(text: Str) -> Int { text.to_int() else panic("{text} isn't a whole number") }

pub fn Element.get(self, attribute: Str) -> Str { @attributes.get(attribute) else "" }

// The attribute as a whole number. It has to be there, unless `if_missing` is given.
pub fn Element.number(self, attribute: Str, if_missing: Int? = none) -> Int {
  if @attributes.get(attribute) is some(text) { return number(text) }
  if_missing else panic("{@name} has no {attribute}")
}

pub fn Element.x(self) -> Int { @origin.0 + @number("x", if_missing: 0) }

pub fn Element.y(self) -> Int { @origin.1 + @number("y", if_missing: 0) }

fn point(text: Str) -> (Int, Int) {
  (x, some(y)) = text.cut(',') else panic("{text} isn't a point")
  (number(x), number(y))
}

// A picture's elements, in the order that they're drawn.
pub data Picture { elements: List<Element> }

pub fn Picture.new(svg: Str) -> Picture {
  (head, some(rest)) = svg.cut_text("<defs>") else panic("a score has its blocks")
  (_, some(body)) = rest.cut_text("</defs>") else panic("the blocks end")
  var elements = List<Element>(), open = List<Size>()
  for piece in (head + body).split('<').list()[1..] {
    (tag, some(text)) = piece.cut('>') else panic("a tag ends")
    if tag.starts_with("/") {
      _ = open.pop()
      continue
    }

    (name, pairs) = tag.cut(' ')
    parts = (pairs else "").replace("'", "\"").split('"').map(part => copy part)
    attributes = Map.of_pairs(
      List.filled_by(
        parts.size / 2,
        at => (copy parts[2 * at].trim_chars(ascii_set(" =")), parts[2 * at + 1]),
      )
    )

    parent = open.last()
    var origin = if parent is some(index) { elements[index].origin } else { (0, 0) }
    if attributes.get("transform") is some(transform) and name != "ellipse" {
      (x, y) = point(transform.trim_prefix("translate(").trim_suffix(")"))
      origin = (origin.0 + x, origin.1 + y)
    }

    open.push(elements.size)
    elements.push(Element { name, attributes, text, origin, parent })
  }

  Picture { elements }
}

// The outermost element, which gives the size.
pub fn Picture.paper(self) -> read Element { @elements[0] }

pub fn Picture.of_class(self, class: Str) -> List<Element> {
  @elements.filter(element => element.get("class") == class)
}

// Finds each printing of a block whose name begins with `block`, as (x, y).
pub fn Picture.places(self, block: Str) -> List<(Int, Int)> {
  @elements.filter(use => use.get("href").starts_with("#{block}")).map(use => (use.x(), use.y()))
}

// The stage is between the staves, and each stave's notes and words are on its own side.
pub fn Picture.stage_top(self) -> Int { @of_class("ink")[0].y() }

// The height of a stave's bottom line, where the chorus's stave is 0 and his is 1.
pub fn Picture.bottom_line(self, stave: Size) -> Int { @places("clef")[stave].1 }

// A straight stroke, from its top left to its bottom right.
pub data Stroke { left: Int, top: Int, right: Int, bottom: Int }

// Follows a path that's made of straight lines.
pub fn Element.strokes(self) -> List<Stroke> {
  var strokes = List<Stroke>(), x = 0, y = 0
  for step in @get("d").words() {
    amount = step[1..].trim_suffix("Z")
    (to_x, to_y) = match step[0] {
      'M' | 'L' => point(amount)
      'H' => (number(amount), y)
      'h' => (x + number(amount), y)
      'V' => (x, number(amount))
      'v' => (x, y + number(amount))
      else => panic("{step} isn't a straight line")
    }

    if step[0] != 'M' {
      strokes.push(Stroke {
        left: @origin.0 + min(x, to_x),
        top: @origin.1 + min(y, to_y),
        right: @origin.0 + max(x, to_x),
        bottom: @origin.1 + max(y, to_y),
      })
    }

    (x, y) = (to_x, to_y)
  }

  strokes
}

// Finds every line that's as tall as a stave.
pub fn Picture.bar_lines(self) -> List<Stroke> {
  @of_class("line").flat_map(path => path.strokes()).filter(line => line.bottom - line.top == 48)
}

pub fn Picture.bar_lines_on(self, stave: Size) -> List<Stroke> {
  bottom_line = @bottom_line(stave)
  @bar_lines().filter(line => line.bottom == bottom_line)
}

// The first beat is at 190, and half a beat is 44.
fn tick_at(x: Int) -> Int {
  expect (x - 190) % 44 == 0
  (x - 190) / 44
}

// Reads the notes of a stave. As in any music, an accidental holds for its line or space until the
// next bar line, or until there's another.
pub fn Picture.notes(self, stave: Size) -> List<PlainNote> {
  (bottom_line, stage_top) = (@bottom_line(stave), @stage_top())
  words = (@of_class("word") + @of_class("syllable")).filter(
    word => (word.y() < stage_top) == (stave == 0)
  )
  bar_lines = @bar_lines_on(stave)
  var notes = List<PlainNote>(), in_force = Map<(Int, Int), Int>()
  for index, head in @elements {
    if head.get("class") != "note" or (head.y() < stage_top) != (stave == 0) { continue }
    parts = @elements[index..].first_items(8).filter(part => part.parent == index)

    // A tail stops 16 short of the note's end, and a note of two beats or more is hollow.
    tail = parts.first_where(part => part.get("d").ends_with("Z")) else panic("it has a tail")
    tip = tail.strokes()[0].right
    length = tick_at(tip + 16) - tick_at(head.x())
    expect parts.any(part => part.get("class") == "paper") == (length >= 4)

    // The bottom line is E, and it's 6 from a line to the next space.
    expect (bottom_line - head.y()) % 6 == 0
    above_c = (bottom_line - head.y()) / 6 + 2
    bar = bar_lines.count(line => line.left < head.x())
    for (block, semitones) in [("#flat", -1), ("#natural", 0), ("#sharp", 1)] {
      if parts.any(part => part.get("href") == block) { in_force[(bar, above_c)] = semitones }
    }

    pitch = 60
      + 12 * above_c.floor_div(7)
      + [0, 2, 4, 5, 7, 9, 11][above_c.floor_mod(7)]
      + (in_force.get((bar, above_c)) else 0)
    word = words.first_where(each => each.x() == head.x())?.text else ""
    notes.push(PlainNote { start: tick_at(head.x()), length, pitch, word })
  }

  notes
}
