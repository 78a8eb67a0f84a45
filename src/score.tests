import ./helpers { Phrase, staged, written_out }
import ./signs { Sign }

// Finds each printing of a block, as (x, y).
fn places(picture: Str, block: Str) -> List<(Int, Int)> {
  picture.lines().filter(line => line.contains("<use href='#{block}")).map(line => {
    [_, _, _, x, _, y, _] = line.split('\'').list() else panic("it has three attributes")
    (x.to_int() else panic("x is a number"), y.to_int() else panic("y is a number"))
  })
}

test "he is as far from each spotlight as he is late, and never in one" (phrases: List<Phrase>) {
  night = staged(written_out(phrases)) catch _ { return }
  picture = draw(night)
  (lights, figures) = (places(picture, "spotlight"), places(picture, "broccoli"))
  expect lights.size == night.song.cues.size and figures.size == lights.size
  for index, entrance in night.entrances {
    expect lights[index].0 == 190 + 44 * entrance.cue.start
    expect figures[index].0 - lights[index].0 == 88 * entrance.late
  }

  // Each block is under 88 wide. He is 140 tall, and the pool of light reaches 12 below its place.
  for (x, y) in figures + places(picture, "detained") {
    expect lights.all(light => (light.0 - x).abs() >= 88 or y - 140 > light.1 + 12)
  }
}

test "if he arrives exactly at a later cue, he stands in front of its light" {
  picture = draw(staged("[~ C ] D D D [~ E ] D D"))
  expect places(picture, "spotlight") == [(190, 654), (542, 654)]
  expect places(picture, "broccoli") == [(542, 814), (894, 654)]
}

test "his excuse stands between him and the light, if there's room" {
  expect places(draw(staged("[~ C ]")), "detained-grandmother") == [(366, 654)]
  expect places(draw(staged("[? C ]")), "detained").is_empty()
}

test "his stave has every note, on the paper even after the curtain" {
  picture = draw(staged("C [@ D EF ]\nwords: a late sprout-ing"))
  (_, some(his)) = picture.cut_text("id=\"his-line\"") else panic("he has a stave")
  expect his.count("class=\"note\"") == 3
  for x in [1774, 1862, 1906] {
    expect his.contains("class=\"note\" transform=\"translate({x},")
  }

  expect his.contains(">late<") and his.contains(">sprout-<") and his.contains(">ing<")
  expect picture.contains("viewBox=\"0 0 2076 ")
}

test "the captions are printed" {
  night = staged("[# C ] [# D ]")
  picture = draw(night)
  expect picture.contains(">Cue 2: stuck in the door<")
  expect captions.for_entrances(night).all(text => picture.contains(text))
  expect picture.contains("The curtain has fallen. The Broccoli begins.")
}

test "every sign has a block" {
  sign = each(Sign.all)
  expect stage_blocks.text().contains("id=\"detained-{sign.name}\"")
}

test "each note of the tune is carried by one vegetable" {
  picture = draw(staged("C D - . | EF"))
  expect picture.count("class=\"note\"") == 4
  expect picture.count("#chorus-") == 4
}

test "the title and the words can't break the picture" {
  picture = draw(staged("title: Peas & <b>\u{1}\nC\nwords: </svg>"))
  expect picture.contains("<title>Peas &amp; &lt;b&gt;\u{fffd}</title>")
  expect picture.count("</svg>") == 1
}

test "the seed, and nothing else, varies the print" {
  expect draw(staged("seed: 2\nC D E")) == draw(staged("seed: 2\nC D E"))
  expect draw(staged("seed: 2\nC D E")) != draw(staged("seed: 3\nC D E"))
}
