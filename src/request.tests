import ./samples { file, hear, heard, upload }

test "a page is missing while the gauge holds a reading of it that isn't saved" {
  var state = heard(35, [1, 2, 3, 4])
  expect file(edit state, upload(2, 10, recorded: 35)) == :filed
  expect file(edit state, upload(3, 5, recorded: 35)) == :filed
  expect missing_pages(state, "weir", wanted: none).map(it => it.page) == [0, 1]

  hear(edit state, 42, [2_000, 5])
  expect missing_pages(state, "weir", wanted: none) == [
    Missing { page: 1, peak: 2, is_flood: false, safe_for: 8m },
    Missing { page: 3, peak: 2_000, is_flood: true, safe_for: 28m },
    Missing { page: 4, peak: 5, is_flood: false, safe_for: 38m },
  ]
}

test "a page is wanted just while it has a retrievable reading in the stretch" {
  // Readings 0 to 9 are lost, 20 to 34 are saved, and 42 hasn't been recorded.
  var state = heard(35, [1, 2, 3, 4])
  expect file(edit state, upload(2, 10, recorded: 35)) == :filed
  expect file(edit state, upload(3, 5, recorded: 35)) == :filed
  hear(edit state, 42, [4, 5])
  retrievable = List.filled_by(42, number => number).filter(it => 10 <= it < 20 or it >= 35)
  for last in 0..52 {
    for first in 0..=last {
      missing = missing_pages(state, "weir", Stretch { first, last })
      expect missing.map(it => it.page) == [1, 3, 4]
      for it in missing {
        expect it.is_wanted
          == retrievable.any(number => number / 10 == it.page and first <= number <= last)
      }
    }
  }
}
