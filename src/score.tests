import ./helpers { Phrase, meaning_of, singable, staged, written_out }
import ./helpers { barred, cut_short, echoed, staged_until }
import ./pictures { Element, Picture, Stroke }
import ./signs { Sign }
import ./song { Accidental, Octave, Tempo }

// Finds each printing of a block, as (x, y).
fn places(picture: Str, block: Str) -> List<(Int, Int)> { Picture(picture).places(block) }

test "both staves read back as they're sung, and are on the paper" (phrases: List<Phrase>) {
  (night, tune) = (staged(written_out(singable(phrases))), meaning_of(phrases))
  picture = Picture(draw(night))
  sung = echoed(tune, night)
  expect picture.notes(0) == tune.notes
  expect picture.notes(1) == sung

  width = picture.paper().number("width")
  expect (tune.notes + sung).all(note => 190 + 44 * (note.start + note.length) < width - margin)
}

test "the score tells of the shorter evening, wherever the curtain falls" (
  phrases: List<Phrase>,
  pick: u16,
) {
  (bar, tune) = cut_short(phrases, pick)
  night = staged_until(barred(singable(phrases)), bar)
  picture = Picture(draw(night))
  expect picture.notes(0) == tune.notes
  expect picture.notes(1) == echoed(tune, night)
  expect picture.places("spotlight").map(light => light.0)
    == tune.cues.map(cue => 190 + 44 * cue.start)
  expect picture.elements.filter(each => each.get("id") == "curtain").map(each => each.x())
    == [176 + 88 * bar]
}

test "a note's tail shows how long it lasts" {
  picture = Picture(draw(staged("[@ Bb, - - -C#' D -. ]")))
  expected = [(0, 7, 58), (7, 1, 73), (8, 3, 62)]
  expect picture.notes(0).map(note => (note.start, note.length, note.pitch)) == expected
  expect picture.notes(1).map(note => (note.start - 34, note.length, note.pitch)) == expected
}

test "a natural cancels the sharp before it, on both staves" {
  // F# is the first beat and F the second, and he is 17 beats late.
  expect places(draw(staged("[@ F# F ]")), "natural").map(place => place.0) == [278, 1774]
}

// They're all Fs, so that each accidental has others to disagree with.
test "a musician reads the pitch that's sung, after any accidentals" (
  drawn: List<(Accidental, Octave, Bool)>,
) {
  var tune = "F", sung: List<Int> = [65]
  for (accidental, octave, begins_bar) in drawn {
    bar_line = if begins_bar { "|" } else { "" }
    tune.add(" {bar_line} F{["b", "", "#"][Int(accidental)]}{[",", "", "'"][octave + 1]}")
    sung.push(64 + Int(accidental) + 12 * octave)
  }

  picture = Picture(draw(staged("[@ {tune} ]")))
  expect picture.notes(each(0, 1)).map(note => note.pitch) == sung
}

test "a ruler runs from each spotlight to him, and gives the delay" (
  phrases: List<Phrase>,
  tempo: Tempo,
) {
  picture = Picture(draw(staged("tempo: {tempo}\n" + written_out(singable(phrases)))))
  (lights, figures) = (picture.places("spotlight"), picture.places("broccoli"))
  (rulers, labels) = (picture.of_class("ruler"), picture.of_class("delay"))
  expect rulers.size == phrases.count(phrase => phrase.sign is not none) == labels.size
  var edges = List<Stroke>()
  for index, ruler in rulers {
    (from, to) = (lights[index].0, figures[index].0)
    beats = (to - from) / 88
    [edge] =
      ruler.strokes().filter(stroke => stroke.top == stroke.bottom) else panic("it has one edge")
    expect (edge.left, edge.right) == (from, to)
    notches = ruler.strokes().filter(stroke => stroke != edge).map(notch => notch.left)
    expect Set.of(notches) == Set.of(List.filled_by(beats + 1, beat => from + 88 * beat))

    // Two rulers that touched would read as one.
    expect edges.all(
      other => other.right < edge.left or other.top + 40 < edge.top or edge.top + 40 < other.top
    )
    edges.push(edge)

    // The seconds are given to two places, and the tempo is right to one part in ten thousand.
    [count, _, seconds, "s)"] = labels[index].text.words().list() else panic("it has four words")
    stated = seconds.trim_prefix("(").to_float() else panic("the seconds are a number")
    heard = 60.0 * F64(beats) / F64(tempo)
    expect count == "{beats}" and (stated - heard).abs() <= 0.005 + heard / 10_000.0
    expect 2 * labels[index].x() == from + to
  }
}

test "the scale under the title is one beat long" {
  picture = Picture(draw(staged("tempo: 80\nC")))
  expect picture.of_class("remark")[0].text.starts_with("is 1 beat (0.75 s), ")
  expect picture.of_class("line")[0].strokes().map(stroke => stroke.right - stroke.left).max() == 88
}

test "he is as far from each spotlight as he is late, and never in one" (phrases: List<Phrase>) {
  night = staged(written_out(phrases)) catch _ { return }
  picture = draw(night)
  (lights, figures) = (places(picture, "spotlight"), places(picture, "broccoli"))
  expect lights.size == night.song.cues.size and figures.size == lights.size
  for index, entrance in night.entrances {
    expect lights[index].0 == 190 + 44 * entrance.cue.start
    expect figures[index].0 - lights[index].0 == 88 * entrance.late
  }

  // Each block is under 88 wide. He is 140 tall, and the pool of light reaches 12 below its place.
  for (x, y) in figures + places(picture, "detained") {
    expect lights.all(light => (light.0 - x).abs() >= 88 or y - 140 > light.1 + 12)
  }
}

test "if he arrives exactly at a later cue, he stands in front of its light" {
  picture = draw(staged("[~ C ] D D D [~ E ] D D"))
  expect places(picture, "spotlight") == [(190, 654), (542, 654)]
  expect places(picture, "broccoli") == [(542, 814), (894, 654)]
}

test "his excuse stands between him and the light, if there's room" {
  expect places(draw(staged("[~ C ]")), "detained-grandmother") == [(366, 654)]
  expect places(draw(staged("[? C ]")), "detained").is_empty()
}

test "no two figures share a place, and an excuse is only left out for want of one" (
  phrases: List<Phrase>,
) {
  picture = Picture(draw(staged(written_out(singable(phrases)))))
  (lights, figures) = (picture.places("spotlight"), picture.places("broccoli"))
  excuses = picture.places("detained").map(place => place.0)
  standing = figures.map(place => place.0) + excuses
  expect Set.of(standing).size == standing.size
  for index, (light, _) in lights {
    between = List.filled_by((figures[index].0 - light) / 88 - 1, beat => light + 88 * (beat + 1))
    expect between.any(x => excuses.has(x))
      or between.all(x => standing.has(x) or lights.any(other => other.0 == x))
  }
}

test "excuses that want the same beat queue up" {
  // The spotlights take beats 0 to 9, and he takes 17 to 26, which leaves room for seven.
  picture = draw(staged("[@ C ] ".repeat(10)))
  expect places(picture, "detained").map(place => (place.0 - 190) / 88).sorted()
    == [10, 11, 12, 13, 14, 15, 16]
}

test "his stave has every note, on the paper even after the curtain" {
  picture = draw(staged("C [@ D EF ]\nwords: a late sprout-ing"))
  (_, some(his)) = picture.cut_text("id=\"his-line\"") else panic("he has a stave")
  expect his.count("class=\"note\"") == 3
  for x in [1774, 1862, 1906] {
    expect his.contains("class=\"note\" transform=\"translate({x},")
  }

  expect his.contains(">late<") and his.contains(">sprout-<") and his.contains(">ing<")
  expect picture.contains("viewBox=\"0 0 2076 ")
}

test "the whole print is shown, at its own scale" (phrases: List<Phrase>) {
  picture = Picture(draw(staged(written_out(singable(phrases)))))
  paper = picture.paper()
  expect paper.get("viewBox") == "0 0 {paper.get("width")} {paper.get("height")}"
  (width, height) = (paper.number("width"), paper.number("height"))
  expect picture.elements.all(each => 0 <= each.x() < width and 0 <= each.y() < height)
}

test "bar lines, vegetables and the curtain keep to the chorus's time" {
  picture = Picture(draw(staged("C D | E - FG")))
  expect picture.bar_lines().map(line => line.left + 30) == [366, 630]
  expect picture.places("chorus-").map(place => place.0 + 38) == [190, 278, 366, 542, 586]
  expect picture.elements.first_where(each => each.get("id") == "curtain")?.x() == 630 - 14
}

test "each cue has its own sign's excuse, and its caption is under its spotlight" {
  picture = Picture(draw(staged("[~ C ] . . . . . . [@ D ]")))
  expect picture.places("detained-grandmother") == [(366, 654)]
  expect picture.places("detained-snail") == [(1510, 654)]
  expect picture.of_class("mark").map(mark => (mark.text, mark.x())) == [("~", 190), ("@", 806)]
}

test "the captions are printed" {
  night = staged("[# C ] [# D ]")
  picture = draw(night)
  expect picture.contains(">Cue 2: stuck in the door<")
  expect captions.for_entrances(night).all(text => picture.contains(text))
  expect picture.contains("The curtain has fallen. The Broccoli begins.")
}

test "every sign has a block" {
  sign = each(Sign.all)
  expect draw(staged("C")).contains("id=\"detained-{sign.name}\"")
}

test "every block that's printed has been cut" {
  // This has every accidental and, with seven notes, every vegetable.
  picture = draw(staged("[~ F# F Bb ] C C C C"))
  for after in picture
      .replace("'", "\"")
      .replace("url(#", "href=\"#")
      .split_text("href=\"#")
      .list()[1..] {
    name = after[..after.find_in(ascii_set("\")")) else panic("the name ends")]
    expect picture.contains("id=\"{name}\"")
  }
}

test "each note of the tune is carried by one vegetable" {
  picture = draw(staged("C D - . | EF"))
  expect picture.count("class=\"note\"") == 4
  expect picture.count("#chorus-") == 4
}

test "the title and the words can't break the picture" {
  picture = draw(staged("title: Peas & <b>\u{1}\nC\nwords: </svg>"))
  expect picture.contains("<title>Peas &amp; &lt;b&gt;\u{fffd}</title>")
  expect picture.count("</svg>") == 1
}

test "hyphens are printed when they're spaced as in a hymn book" {
  words = each("Broc - co - li", "Broc -- co -- li", "Broc -co -li")
  picture = draw(staged("[@ C D E ]\nwords: {words}"))
  expect Picture(picture).notes(each(0, 1)).map(note => note.word) == ["Broc-", "co-", "li"]
  expect picture == draw(staged("[@ C D E ]\nwords: Broc-co-li"))
}

// What may be typed before, between or after syllables.
table Spacing | text: Str | has_hyphen: Bool {
  space       | " "       | false
  tab         | "\t"      | false
  tight       | "-"       | true
  doubled     | "--"      | true
  trailing    | "- "      | true
  leading     | " -"      | true
  alone       | " - "     | true
  dash        | " -- "    | true
  both_sides  | "- -"     | true
  repeated    | " -\t- "  | true
}

// Each note has a syllable or a _, and then some spacing.
data LineOfWords { opening: Spacing, notes: List<(Bool, Spacing)> } where notes.size > 0

test "a syllable is printed with a hyphen just if one was typed straight after it" (
  first: LineOfWords,
  second: LineOfWords,
) {
  var text = "", expected = List<Text>()
  for line in [first, second] {
    text.add("[@ {"C ".repeat(line.notes.size)}]\nwords:{line.opening.text}")
    for (has_syllable, spacing) in line.notes {
      syllable = "la{expected.size}"
      text.add("{if has_syllable { syllable } else { "_" }}{spacing.text}")
      hyphen = if spacing.has_hyphen { "-" } else { "" }
      expected.push(if has_syllable { syllable + hyphen } else { "" })
    }

    text.add("\n")
  }

  expect Picture(draw(staged(text))).notes(each(0, 1)).map(note => note.word) == expected
}

test "long words on half beats aren't printed over each other" {
  // Each is 60 wide in Liberation Serif, and their notes are 44 apart.
  words = Picture(draw(staged("CD\nwords: brought through"))).of_class("word")
  expect words.map(word => word.number("textLength", if_missing: 60)).sum() / 2 < 44
}

// The widths were measured in a browser, in DejaVu Serif, which is a wide font. A Japanese letter
// is as wide as the type is high.
table Word   | text: Str               | width: Int {
  a          | "a"                     | 12
  narrow     | "all"                   | 24
  the        | "the"                   | 32
  brus       | "Brus"                  | 46
  wow        | "WOW"                   | 55
  hum        | "mmm"                   | 55
  sweet      | "sweet"                 | 57
  through    | "through"               | 78
  straight   | "straight,"             | 82
  vegetables | "Vegetables"            | 105
  long_hum   | "mmmmmmmmmmmmmmmmmmmmm" | 379
  summer     | "été"                   | 31
  spinach    | "шпинат"                | 78
  sprout     | "芽キャベツ"            | 95
}

fn printed_width(printed: Element) -> Int {
  word = Word.all.first_where(each => each.text == printed.text) else panic("it's a listed word")
  printed.number("textLength", if_missing: word.width)
}

test "every word is clear of the next, of the frame and of the curtain" (
  first: (Word?, Word?),
  more: List<(Word?, Word?)>,
) {
  beats = [first] + more
  lyrics = beats.map(((one, other)) => "{one?.text else "_"} {other?.text else "_"}").join(" ")
  picture = Picture(draw(staged("[@ {"CD ".repeat(beats.size)}]\nwords: {lyrics}")))
  paper_width = picture.paper().number("width")
  curtain = picture.elements.first_where(each => each.get("id") == "curtain") else panic("it falls")
  is_his = each(false, true)
  stage_top = picture.stage_top()
  var clear_from = margin + 4
  for word in picture.of_class("word").filter(word => (word.y() > stage_top) == is_his) {
    half = printed_width(word).ceil_div(2)
    expect clear_from < word.x() - half and half >= 6
    clear_from = word.x() + half
  }

  expect clear_from < if is_his { paper_width - margin - 4 } else { curtain.x() }
}

test "a word that has room keeps its own width" {
  expect not draw(staged("[@ C D EF . G ]\nwords: Here come all the beans")).contains("textLength")
}

test "a title of the widest letters is inside the frame" (letters: u8) {
  // In DejaVu Serif a W of the title is 52 wide, and there's 4 between letters.
  picture = Picture(draw(staged("title: {"W".repeat(letters)}\nC")))
  paper_width = picture.paper().number("width")
  expect picture.of_class("title")[0].x() + 56 * Int(letters) < paper_width - margin - 4
}

test "the seed, and nothing else, varies the print" {
  expect draw(staged("seed: 2\nC D E")) == draw(staged("seed: 2\nC D E"))
  expect draw(staged("seed: 2\nC D E")) != draw(staged("seed: 3\nC D E"))
}
