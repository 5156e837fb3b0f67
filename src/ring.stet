// The arithmetic of a gauge's circular memory.
//
// A gauge numbers its readings from 0, and its pages from 0, and neither number ever starts again.
// Page p is written to slot p % slots, on trip p / slots around the memory. A slot's old page is
// erased whole, as the first reading of its new page is recorded.
must not panic

// These limits are generous choices, as the spec gives none.
pub const max_slots = 8_192
pub const max_page_size = 256
pub const max_count = 0xFFFF_FFFF

// A number of readings, which is also the number of the reading that follows them.
pub type Count = Int where 0 <= it <= max_count
pub type PageNumber = Int where 0 <= it <= max_count
pub type SlotCount = Int where 1 <= it <= max_slots
pub type PageSize = Int where 1 <= it <= max_page_size

pub data Memory {
  id: u32,  // A gauge picks a new one whenever its memory is wiped.
  slots: SlotCount,
  page_size: PageSize,  // in readings
}

// The spec's own picture of the memory, for claims. After `recorded` readings, a page is held if
// it has been begun, and the next page for its slot hasn't.
pub spec fn holds(memory: Memory, page: Int, recorded: Int) -> Bool {
  page >= 0 and page * memory.page_size < recorded <= (page + memory.slots) * memory.page_size
}

// The pages from `first` up to `end`, which isn't included.
pub data Pages { first: PageNumber, end: PageNumber } where first <= end

// Returns the pages that are in the memory after `recorded` readings. The last may be partly full.
pub fn Memory.held_pages(self, recorded: Count) -> Pages {
  claim every page: Int {
    (result.first <= page < result.end) == holds(self, page, recorded)
  }

  claim result.end - result.first <= @slots

  end = recorded.ceil_div(@page_size)
  Pages { first: max(end - @slots, 0), end }
}

// Returns how many more readings can be recorded without erasing a page.
pub fn Memory.readings_until_erased(self, page: PageNumber, recorded: Count) -> Int {
  // That's the last moment at which the page is held.
  claim if holds(self, page, recorded) {
    result >= 0
      and holds(self, page, recorded + result)
      and not holds(self, page, recorded + result + 1)
  }

  (page + @slots) * @page_size - recorded
}

// Returns the page that was written to a slot on a given trip, if it's there after `recorded`
// readings.
pub fn Memory.page_in(self, slot: u16, trip: u32, recorded: Count) -> PageNumber? {
  spec written = trip * @slots + slot

  claim (result is not none) == (slot < @slots and holds(self, written, recorded))
  claim if result is some(page) { page == written }

  // The harm: no page that has since been replaced is taken for the one in the slot.
  claim if result is some(page) {
    every later: Int {
      if later >= page + @slots { later * @page_size >= recorded }
    }
  }

  if slot >= @slots { return none }
  page = Int(trip) * @slots + slot
  held = @held_pages(recorded)
  if held.first <= page < held.end { page } else { none }
}

// Returns how many readings a held page has after `recorded` readings.
pub fn Memory.readings_in(self, page: PageNumber, recorded: Count) -> Int {
  claim if holds(self, page, recorded) { 1 <= result <= @page_size }

  // It counts the places in the page whose readings have been recorded.
  claim every place in 0..@page_size { (place < result) == (page * @page_size + place < recorded) }

  min(recorded - page * @page_size, @page_size)
}

// Pages that are less than a trip apart are in different slots.
pub proof fn slots_differ(memory: Memory, first: Int, page: Int) {
  require 0 <= first <= page < first + memory.slots

  claim every earlier in first..page { earlier % memory.slots != page % memory.slots }
}
