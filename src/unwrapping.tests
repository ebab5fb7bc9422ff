test "unwrapping takes the short way, and leaves exactly half a turn alone" {
  previous = Angles { first: 179, middle: -900, last: 0 }
  expect unwrapped(Angles { first: -179, middle: 170, last: -180 }, previous)
    == Angles { first: 181, middle: -910, last: -180 }
}
