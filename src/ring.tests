const small = Memory { id: 1, slots: 4, page_size: 10 }

test "a page is held from its first reading until its slot's next page begins" {
  expect small.held_pages(0) == Pages { first: 0, end: 0 }
  expect small.held_pages(1) == Pages { first: 0, end: 1 }
  expect small.held_pages(40) == Pages { first: 0, end: 4 }
  expect small.held_pages(41) == Pages { first: 1, end: 5 }
  expect small.held_pages(1_000) == Pages { first: 96, end: 100 }
}

test "a slot's page depends on the trip" {
  expect small.page_in(0, 0, 40) == 0
  expect small.page_in(0, 1, 40) is none

  expect small.page_in(0, 0, 41) is none
  expect small.page_in(0, 1, 41) == 4
}

test "a slot past the end of the memory isn't a way to name the next trip" {
  expect small.page_in(4, 0, 41) is none
}
