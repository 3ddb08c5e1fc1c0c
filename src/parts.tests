fn ends_of(text: Str, total: Size) -> List<Size> {
  (Parts.read(text) else panic("{text} was refused")).ends(total)
}

expect ends_of("80%,10%,10%", 1000) == [800, 900, 1000]
expect ends_of("50%,25%,25%", 7) == [3, 5, 7]
expect ends_of("0.5%,rest", 1000) == [5, 1000]
expect ends_of("3,0,2", 5) == [3, 3, 5]
expect ends_of("10,50%,rest", 100) == [10, 60, 100]
expect ends_of("5,rest", 5) == [5, 5]
expect ends_of("rest", 9) == [9]
expect ends_of("50%,50%", 0) == [0, 0]
expect ends_of("50%,50%", Size.largest()) == [Size.largest() / 2, Size.largest()]

expect ends_of("3,1", 5) fails WrongTotal { asked: 4, total: 5 }
expect ends_of("3,3", 5) fails WrongTotal { asked: 6, total: 5 }
expect ends_of("1,100%,rest", 5) fails WrongTotal { asked: 6, total: 5 }

test "parts' sizes that make no sense are refused" {
  text = each(
    "",
    ",",
    "1,",
    "rest,1",
    "rest,rest",
    "-1,rest",
    "-1%,rest",
    "%,rest",
    "1.5,rest",
    "1M,rest",
    "80%,10%",
    "60%,50%,rest",
    "0.0000001%,rest",
    "99999999999999999999",
  )
  expect Parts.read(text) is none
}

test "parts' sizes read back from how they print" {
  parts = Parts.read(each("12.5%,7,rest", "100%", "rest")) else panic("refused")
  expect Parts.read("{parts}") == parts
}
