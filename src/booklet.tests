import ./helpers { Phrase, PlainNote, meaning_of, singable, staged, written_out }
import ./helpers { barred, cut_short, echoed, staged_until }
import ./pictures { Element, Picture, Stroke }
import ./score
import ./signs { Sign }

fn drawn(song: Str) -> List<Picture> { pages_of(staged(song)) }

fn pages_of(night: Performance) -> List<Picture> {
  booklet = Booklet(night)
  List.filled_by(booklet.pages.size, index => Picture(booklet.draw(index + 1)))
}

fn texts(picture: Picture, class: Str) -> List<Text> {
  picture.of_class(class).map(element => element.text)
}

// The room that a text takes, with a little to spare above and below its letters.
fn box_of(text: Element) -> Stroke {
  (width, size) = (text.number("textLength"), text.number("font-size"))
  anchors = ["start", "middle", "end"]
  from = text.x() - width * (anchors.find(text.get("text-anchor")) else panic("it's anchored")) / 2
  Stroke {
    left: from,
    top: text.y() - size * 9 / 10,
    right: from + width,
    bottom: text.y() + size / 4,
  }
}

// The sheet runs from -56, -33 and is 2613.6 by 1848, and 10 mm is 88. The frame's line is 6 wide.
fn expect_tidy(picture: Picture) {
  frame = picture.of_class("line").last_where(each => each.name == "rect") else panic("it's framed")
  (frame_right, frame_bottom) =
    (frame.x() + frame.number("width"), frame.y() + frame.number("height"))
  expect frame.x() - 3 >= -56 + 88 and frame_right + 3 <= -56 + 2613 - 88
  expect frame.y() - 3 >= -33 + 88 and frame_bottom + 3 <= -33 + 1848 - 88
  expect ((frame.y() + 33) - (1848 - 33 - frame_bottom)).abs() <= 1  // It's in the middle.

  var boxes = List<Stroke>()
  for text in picture.elements.filter(each => each.name == "text") {
    box = box_of(text)
    expect text.number("font-size") * 720 >= 8 * 88 * 254 / 10
    expect frame.x() < box.left <= box.right < frame_right
    expect frame.y() < box.top and box.bottom < frame_bottom
    expect boxes.all(
      other => other.right <= box.left
        or box.right <= other.left
        or other.bottom <= box.top
        or box.bottom <= other.top
    )
    boxes.push(box)
  }
}

test "a page is a white sheet of A4, on which a beat's 88 units are 10 mm" {
  svg = Booklet(staged("C")).draw(1)
  sheet = Picture(svg).paper()
  expect svg.starts_with("<svg ") and svg.contains(".paper \{ fill: #ffffff }")
  expect (sheet.get("width"), sheet.get("height")) == ("297mm", "210mm")
  expect sheet.get("viewBox") == "-56 -33 {F64(297 * 88) / 10.0} {210 * 88 / 10}"
}

test "each page asks for A4 landscape with no margins, and the strip doesn't" {
  night = staged("C ".repeat(51))
  expect Booklet(night).draw(each(1..=3)).contains(`@page { size: A4 landscape; margin: 0 }`)
  expect not score.draw(night).contains("@page")
}

test "each page has the title and its number" {
  pages = drawn("title: Peas & <b>\ntempo: 80\n" + "C ".repeat(51))
  expect pages.flat_map(page => texts(page, "page_number"))
    == ["Page 1 of 3", "Page 2 of 3", "Page 3 of 3"]
  expect pages.all(page => texts(page, "song_title") == ["Peas &amp; &lt;b&gt;"])
  expect texts(pages[0], "legend") == ["A centimetre is 1 beat (0.75 s)."]
}

test "a title of any length is printed whole, and has room" {
  words = each("W", "i", "芽", "Late ").repeat(each(0, 1, 36, 37, 70, 2000))
  page = drawn("title: {words}\nC")[0]
  expect texts(page, "song_title") == [words.trim()]
  expect_tidy(page)
}

test "no text covers other text, or leaves the frame" (phrases: List<Phrase>) {
  for page in drawn(written_out(singable(phrases))) { expect_tidy(page) }
}

// The cue's number that each spotlight or figure carries, and its x.
fn numbered(picture: Picture, block: Str) -> Map<Int, Int> {
  Map.of(picture.places(block), ((x, y)) => {
    [badge] = picture.of_class("cue_number")
        .filter(each => each.x() == x and y - 140 < each.y() < y)
      else panic("it carries one number")
    (pictures.number(badge.text), x)
  })
}

// Each ruler, as its long edge and the label that's in it or under it.
fn rulers(picture: Picture) -> List<(Stroke, Text)> {
  picture.of_class("ruler").map(ruler => {
    edge = ruler.strokes()[0]
    [label] = picture.of_class("ruler_label").filter(
      each => each.x() == (edge.left + edge.right) / 2 and edge.top < each.y() < edge.top + 30
    ) else panic("it has one label")
    (edge, label.text)
  })
}

fn expect_each_cue_whole_once(night: Performance) {
  pages = pages_of(night)
  (lights, figures) =
    (pages.map(page => numbered(page, "spotlight")), pages.map(page => numbered(page, "broccoli")))
  measured = pages.map(page => rulers(page))
  for index, entrance in night.entrances {
    cue = index + 1
    [whole] = List
        .filled_by(pages.size, at => at)
        .filter(at => lights[at].has(cue) and figures[at].has(cue))
      else panic("one page has cue {cue} whole")
    expect figures[whole].get(cue) == lights[whole].get(cue).map(x => x + 88 * entrance.late)
    for at in 0..pages.size {
      if not lights[at].has(cue) and not figures[at].has(cue) { continue }
      ends = (lights[at].get(cue) else (left + 16), figures[at].get(cue) else (right - 16))
      [(_, label)] = measured[at].filter(((edge, _)) => (edge.left, edge.right) == ends)
        else panic("cue {cue} has one ruler")
      if at == whole {
        expect label.starts_with("{entrance.late} beat")
      } else {
        expect label == "see page {whole + 1}"
      }
    }
  }

  // Each block is under 88 wide. He is under 140 tall, and the pool of light reaches 12 below it.
  for page in pages {
    for (x, y) in page.places("broccoli") + page.places("detained") {
      expect page.places("spotlight")
        .all(light => (light.0 - x).abs() >= 88 or y - 140 > light.1 + 12)
    }
  }
}

test "each cue is whole on one page, which its other rulers name" (phrases: List<Phrase>) {
  expect_each_cue_whole_once(staged(written_out(singable(phrases))))
}

test "a ruler may be cut off at either end" {
  // The spotlights are at beats 1 and 13, and the figures at 14 and 27.
  pages = drawn(
    "[^ C D E F ] | G - G - | A A G - | [^ F F E E ] | D D C - | G G F F | E E D - | C D E F | G - G - | C - - -"
  )
  expect pages.map(page => texts(page, "ruler_label"))
    == [["13 beats (7.50 s)", "see page 2"], ["see page 1", "14 beats (8.08 s)"], []]
  expect pages[1].places("detained-scenery").map(place => place.0) == [190 + 7 * 88]
}

test "there's room for a cue on every beat" {
  song = "[{each(Sign.all).mark} C ] ".repeat(30)
  expect_each_cue_whole_once(staged(song))
  for page in drawn(song) { expect_tidy(page) }
}

test "the words that are cut in the blocks are 8 points too" {
  svg = Booklet(staged("C")).draw(1)
  expect svg.count("<text ") == svg.count("font-size=\"25\"") + 1
  expect svg.count("<text ") == svg.count("textLength=")
}

// The ticks at which a stave's ties begin, and those at which they end. One that comes from off the
// page begins before tick 0.
fn ties(picture: Picture, stave: Size) -> (List<Int>, List<Int>) {
  stage_top = picture.stage_top()
  ends = picture.of_class("tie").filter_map(tie => {
    steps = tie.get("d").trim_prefix("M").replace(",", " ").words().map(step => step.to_int())
    [some(from), some(y), _, _, some(to), ..] = steps else panic("it's a curve")
    if (tie.y() + y < stage_top) == (stave == 0) {
      ((from - 192).floor_div(44), (to - 188) / 44)
    } else {
      none
    }
  })

  (ends.map(end => end.0), ends.map(end => end.1))
}

// How many ticks are shaded. The shade begins and ends where bar lines would, and ends at the
// marks.
fn shaded_ticks(picture: Picture) -> Int {
  marks = picture.of_class("carry-on").map(mark => mark.strokes()[0].left)
  [shade] = picture.of_class("shade") else {
    expect marks.is_empty()
    return 0
  }

  width = shade.number("width")
  expect shade.x() == 160 and marks == [160 + width, 160 + width]
  expect picture.places("clef").all(clef => 0 < clef.1 - shade.y() < shade.number("height"))
  width / 44
}

// What a singer sings who goes through the pages, holds tied notes and skips the shaded beats.
fn sung_from(night: Performance, stave: Size) -> List<PlainNote> {
  breaks = pagination.paginate(night)
  var sung = List<PlainNote>(), is_held = false
  for at, page in pages_of(night) {
    shaded = shaded_ticks(page)
    start = (breaks.get(at - 1)?.end else 0) - shaded
    (tied_on, tied_back) = ties(page, stave)
    for note in page.notes(stave).filter(note => note.start >= shaded) {
      expect tied_back.has(note.start) == is_held
      if is_held {
        edit held = sung[sung.size - 1]
        expect (note.pitch, note.word) == (held.pitch, "")
        expect held.start + held.length == start + note.start
        held.length += note.length
      } else {
        sung.push(PlainNote { ..note, start: start + note.start })
      }

      is_held = tied_on.has(note.start)
    }
  }

  expect not is_held
  sung
}

test "singing through the pages gives every note once, in both parts" (phrases: List<Phrase>) {
  (night, tune) = (staged(written_out(singable(phrases))), meaning_of(phrases))
  expect sung_from(night, 0) == tune.notes
  expect sung_from(night, 1) == echoed(tune, night)
}

test "the pages tell of the shorter evening, wherever the curtain falls" (
  phrases: List<Phrase>,
  pick: u16,
) {
  (bar, tune) = cut_short(phrases, pick)
  night = staged_until(barred(singable(phrases)), bar)
  expect sung_from(night, 0) == tune.notes
  expect sung_from(night, 1) == echoed(tune, night)
  expect_each_cue_whole_once(night)
  pages = pages_of(night)
  expect pages.sum(page => texts(page, "caption").size) == tune.cues.size
  for page in pages { expect_tidy(page) }
}

test "a note can be held over several pages, and its pitch can be read on each" {
  (spelled, pitch) = each(("F#", 66), ("Fb", 64), ("F", 65))
  song = "F# [@ {spelled} {"- ".repeat(70)}F ]\nwords: a long one"
  (stave, start) = each((0, 2), (1, 2 + 2 * staged(song).entrances[0].late))
  expect sung_from(staged(song), stave).last_items(2) == [
    PlainNote { start, length: 142, pitch, word: "long" },
    PlainNote { start: start + 142, length: 2, pitch: 65, word: "one" },
  ]
}

test "a note that's held through the repeated beats is shown again where the singers carry on" {
  // The second page goes back to beat 21, and they carry on at beat 26.
  song = "C ".repeat(20) + "[^ C Bb - - - - - ]\nwords: " + "_ ".repeat(21) + "long"
  expect drawn(song)[1].notes(0).map(note => (note.start, note.length, note.pitch, note.word))
    == [(0, 2, 60, ""), (2, 8, 70, "long"), (10, 4, 70, "")]
  expect sung_from(staged(song), 0).last()
    == PlainNote { start: 42, length: 12, pitch: 70, word: "long" }
}

test "the beats that a page repeats are shaded, and it says what to do about them" {
  pages = drawn("C ".repeat(20) + "[^ C Bb - - - - - ]")
  expect pages.map(shaded_ticks) == [0, 10]
  expect texts(pages[1], "legend") == ["Skip the shaded beats, and carry on at the red arrow."]
}

test "both staves have clefs, bar lines and bar numbers, even after the curtain" {
  pages = drawn("C D | {"E ".repeat(27)} | F | G [@ {"A ".repeat(12)}]")
  stave = each(0, 1)
  bars = pages.map(page => {
    bottom_line = page.bottom_line(stave)
    names = page.of_class("bar_number").filter(name => name.y() == bottom_line - 85)
    (
      page.bar_lines_on(stave).map(line => (line.left - 160) / 88),
      names.map(name => ((name.x() - 182) / 88, name.text)),
    )
  })

  expect bars == [
    ([2], [(0, "1")]),
    ([], [(0, "2")]),
    ([2, 3, 16], [(0, "(2)"), (2, "3"), (3, "4"), (16, "after the curtain")]),
    ([], [(0, "after the curtain")]),
  ]
}

test "each note is carried by the vegetable that has it on the strip" {
  song = "C D E F | ".repeat(7)
  carriers = (drawn(song) + [Picture(score.draw(staged(song)))]).map(
    each => each.elements
      .map(use => copy use.get("href"))
      .filter(name => name.starts_with("#chorus-"))
  )
  expect carriers[0].size == 24 and carriers[0] + carriers[1] == carriers[2]
}

test "long words on half beats have room, on both staves" {
  song = "[? {"CD ".repeat(30)}]\nwords: {"Vegetables mmmmmmmmmmmmmmmmmmmmm ".repeat(30)}"
  for page in drawn(song) { expect_tidy(page) }
}

test "a caption is on the page that has its cue whole, and the closing one on the last" (
  phrases: List<Phrase>,
) {
  song = written_out(singable(phrases))
  (night, pages) = (staged(song), drawn(song))
  expect pages.flat_map(page => texts(page, "caption")) == captions.for_entrances(night)
  for at, page in pages {
    figures = numbered(page, "broccoli")
    whole = numbered(page, "spotlight").keys().filter(cue => figures.has(cue))
    expect texts(page, "cue_heading")
      == whole.map(cue => "Cue {cue}: {night.song.cues[cue - 1].sign.reason}")
    expect texts(page, "closing")
      == if at == pages.size - 1 { [copy captions.for_ending(night)] } else { [] }
  }
}

type Run = Int where 0 <= it <= 26

// Every beat is a cue, so this gives the most rulers and captions that a page can have.
test "crowded pages are tidy, whatever mix of delays they have" (
  runs: [(Sign, Run); 3],
  bars: Bool,
) {
  cues = runs
    .sorted_by(run => run.0.latest)
    .map(((sign, count)) => "[{sign.mark} C ] {if bars { "|" } else { "" }} ".repeat(count))
  for page in drawn("C " + cues.join("")) { expect_tidy(page) }
}

test "the fullest page still fits" {
  // Thirds tempt him to be the full 24 beats late, which gives 25 rows of rulers.
  song = "[@ C ] ".repeat(24) + "[@ E ] ".repeat(24) + "[@ G ] ".repeat(24) + "E ".repeat(24)
  pages = drawn(song)
  expect pages.map(page => Set.of(rulers(page).map(ruler => ruler.0.top)).size).max() == 25
  for page in pages { expect_tidy(page) }
}
