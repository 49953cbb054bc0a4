import ./fixtures { span }

test "a range is two whole numbers from 100 to 10000, at least 20 apart" {
  (low, high) = each((490, 650), (600, 620), (100, 120), (9980, 10_000), (100, 10_000))
  expect Range.read("{low}-{high}")?.span() == span(low, high)
}

test "any other numbers are refused" {
  text = each("500-519", "500-500", "650-490", "99-700", "700-10001", "0-99999999999999999999")
  expect Range.read(text) is none
}

test "any other way to write it is refused" {
  text = each(
    "",
    "-",
    "490",
    "490-",
    "-650",
    "-490-650",
    "490--650",
    "490-650-700",
    "+490-650",
    "490-+650",
    "490.0-650",
    "490-1e3",
    "490-1_000",
    "490 - 650",
    "490-650nm",
    "490–650",
  )
  expect Range.read(text) is none
}
