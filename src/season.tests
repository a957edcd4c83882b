fn parsed_order(label: Str) -> (Int, Int)? { (try parse(label)).order() }

test parsed_order {
  "2021"        => (2021, 0)
  "2021 spring" => (2021, 1)
  "Summer 2021" => (2021, 2)
  "2021-fall"   => (2021, 3)
  "2021 AUTUMN" => (2021, 3)
  "2021/winter" => (2021, 4)
  "2021-2"      => (2021, 2)
  "2021-09"     => (2021, 9)
  "2021-12"     => (2021, 12)
}

test "anything else is refused, and not guessed at" {
  label =
    each("", "21", "20211", "spring", "2021 sprng", "2021-0", "2021-13", "2 2021", "2021 2022")
  expect parse(label) is none
}

test "a season keeps the breeder's own words" {
  expect parse("Fall 2021") == Season { year: 2021, part: 3, style: :named, label: "Fall 2021" }
}
