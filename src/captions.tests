import ./helpers { staged }

test "a sign uses all its captions before it repeats one" (sign: Sign, seed: Int) {
  night = staged("seed: {seed}\n" + "[{sign.mark} C ]".repeat(4))
  expect Set.of(for_entrances(night)).size == 4
}

test "the last caption says where the curtain found him" {
  expect for_ending(staged("C")).ends_with("still ready.")
  expect for_ending(staged("[? C ] E")).ends_with("went well.")
  expect for_ending(staged("[? C . . ] E")).ends_with("went well.")
  expect for_ending(staged("[? C C ] E")).ends_with("went well.")
  expect for_ending(staged("[? C D ] E")).ends_with("has not finished.")
  expect for_ending(staged("[? C ]")).ends_with("begins.")
}
