import ./helpers { staged }

test "each note of the tune is carried by one vegetable" {
  picture = draw(staged("C D - . | EF"))
  expect picture.count("class=\"note\"") == 4
  expect picture.count("#chorus-") == 4
}

test "the title and the words can't break the picture" {
  picture = draw(staged("title: Peas & <b>\u{1}\nC\nwords: </svg>"))
  expect picture.contains("<title>Peas &amp; &lt;b&gt;\u{fffd}</title>")
  expect picture.count("</svg>") == 1
}

test "the seed, and nothing else, varies the print" {
  expect draw(staged("seed: 2\nC D E")) == draw(staged("seed: 2\nC D E"))
  expect draw(staged("seed: 2\nC D E")) != draw(staged("seed: 3\nC D E"))
}
