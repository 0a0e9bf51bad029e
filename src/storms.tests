import ./farm { Period }
import ./helpers { at, night }

test "it takes a drop in a fifth of the rows" {
  row_count = each(5, 6)
  rows = List.filled_by(
    row_count,
    row => List.filled(1, night(98.0, if row == 0 { 93.0 } else { 98.0 })),
  )
  expect find(rows).has(time.date(at(1, 0))) == (row_count == 5)
}

test "only the storm's own night is marked" {
  day = each(0, 1, 2)
  expect mark([night(95.0, 95.0)], [time.date(at(day, 0))])[0].has_storm == (day == 1)
}

test "a drop across a long gap isn't a storm" {
  long = Gap { ..night(98.0, 93.0), during: Period { start: at(0, 16), end: at(3, 17) } }
  expect find([List.filled(1, long)]).is_empty()
}
