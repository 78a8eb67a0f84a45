// What the pages are called in their folder.

pub fn of(number: Int) -> Text { "page-{number.zero_pad(3)}.svg" }

// The digits of a name that `of` could give, for a number of any size.
fn digits_in(name: Str) -> Str? {
  digits = try (try name.strip_prefix("page-")).strip_suffix(".svg")
  is_padded = if digits.size == 3 { digits != "000" } else { digits.size > 3 and digits[0] != '0' }
  if is_padded and digits.bytes.all(byte => byte.is_digit()) { digits } else { none }
}

pub fn is_page(name: Str) -> Bool { digits_in(name) is not none }

// The name is a page's, and it comes after the page numbered `last`.
pub fn is_past(name: Str, last: Int) -> Bool {
  digits = digits_in(name) else return false
  number = digits.to_int() else return true  // It's too large to count to.
  number > last
}

// The numbers of the pages that have these names, lowest first. They're text, since a name may have
// too many digits to count to.
pub fn numbers_in(names: [Text]) -> List<Text> {
  numbers = names.filter_map(name => {
    digits = try digits_in(name)
    copy digits[digits.skip(0, "0")..]
  })

  numbers.sorted_by(number => (number.size, number[..]))
}

expect [1, 42, 999, 1000].map(of)
  == ["page-001.svg", "page-042.svg", "page-999.svg", "page-1000.svg"]

expect is_past("page-{"9".repeat(30)}.svg", 7)

test "a page is past those before it, and no others" (number: u32, last: u32) {
  expect is_page(of(Int(number) + 1))
  expect is_past(of(number), last) == (number > last)
}

test "names give their numbers back, lowest first" (before_each: List<u16>) {
  numbers = before_each.map(before => Int(before) + 1)
  expect numbers_in(numbers.map(of)) == numbers.sorted().map(number => "{number}")
}

test "a name that no page is given isn't a page's" {
  name = each(
    "page-000.svg",
    "page-7.svg",
    "page-0007.svg",
    "page-+07.svg",
    "page-00x.svg",
    "page-.svg",
    "page-007.svg.bak",
    "my-page-007.svg",
    "cover.svg",
  )
  expect not is_page(name) and not is_past(name, 0)
}
