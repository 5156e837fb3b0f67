// Compares the whole server with the plain model, on generated steps.
import server/scenarios { checkpoint, kill, start }
import /src/main { with_server }
import /src/replies
import ./actors { Burst, new_gauge, Slot, summarize }
import ./model { Correction, Model, Place, Sent, Water }

with scenarios

type PagesLeft = Int where 0 <= it <= 12
type Back = Int where 0 <= it <= 50

// At the first, pages vanish during a call. At the last two, only some are within the horizon.
table Pace    | interval: u32 {
  each_second | 1
  each_minute | 60
  six_hourly  | 21_600
  daily       | 86_400
}

type Step =
  | record(Burst, Water)
  | set_pace(Pace)
  | summarize(PagesLeft)
  | send(Slot)
  | send_corrected(Slot, Correction)
  | delay(Slot)
  | deliver_delayed
  | read_range(Back, Burst)  // It begins so far back from the newest reading, and is so long.
  | want(Back, Burst)        // The same, for a stretch that's put in the list at a restart.
  | crash

type Steps = List<Step> where it.size <= 20

test "the server agrees with a plain list of readings, however pages are delayed" (steps: Steps) {
  max_lines = each(replies.max_reply_lines, 4, 9)
  with_server(max_lines: max_lines, () => {
    var gauge = new_gauge(), model = Model { max_lines }, delayed = List<Sent>()
    model.summarize(edit gauge, 1)
    model.check_replies()
    for step in steps {
      match step {
        :record(count, water) => model.record(edit gauge, count, water)
        :set_pace(pace) => gauge.interval = pace.interval
        :summarize(pages_left) => model.summarize(edit gauge, pages_left)
        :send(slot) => if model.read_slot(gauge, slot) is some(sent) { model.deliver(sent) }
        :send_corrected(slot, correction) => if model.read_slot(gauge, slot, correction)
            is some(sent) {
          model.deliver(sent)
        }
        :delay(slot) => if model.read_slot(gauge, slot) is some(sent) { delayed.push(sent) }
        :deliver_delayed => if delayed.pop() is some(sent) { model.deliver(sent) }
        :read_range(back, length) => {
          first = max(model.reported - back, 0)
          model.check_replies(first, last: first + length - 1)
        }
        :want(back, length) => {
          first = max(model.reported - back, 0)
          model.want(first, last: first + length - 1)
          scenarios.close("desk")
        }
        :crash => {
          kill()
          start([])
          scenarios.close("desk")
        }
      }

      model.check_replies()
    }
  })
}

// Generated steps seldom end a call just so.
test "the record is right when a call breaks off after a page" (
  before: (Burst, Water),
  after: (Burst, Water),
  slot: Slot,
) {
  with_server(() => {
    var gauge = new_gauge(), model = Model {}
    model.record(edit gauge, before.0, before.1)
    model.summarize(edit gauge, 1)
    model.record(edit gauge, after.0, after.1)
    if model.read_slot(gauge, slot) is some(sent) { model.deliver(sent) }
    model.check_replies()
  })
}

// A page's water, how many readings it has when the gauge does anything, and what it does then.
data Stage { water: Water, readings: Place, reports: Bool, sends: Slot? }
type Season = List<Stage> where 10 <= it.size <= 24

// Generated steps seldom leave many floods among lost, saved and half-known pages.
test "a season's floods are as the plain model has them, by any range and in parts" (
  season: Season,
  outage: (Slot, Back),
) {
  with_server(max_lines: 4, () => {
    var gauge = new_gauge(), model = Model { max_lines: 4 }
    model.summarize(edit gauge, 0)
    for at, stage in season {
      if at == outage.0 { model.record(edit gauge, outage.1, :low) }
      model.record(edit gauge, stage.readings, stage.water)
      if stage.reports { model.summarize(edit gauge, 0) }
      if stage.sends is some(slot) and model.read_slot(gauge, slot) is some(sent) {
        model.deliver(sent)
      }

      model.record(edit gauge, 4 - stage.readings, stage.water)
    }

    model.check_replies()
    for first in 0..model.reported by 3 { model.check_floods(first, first + 5) }
  })
}

type Versions = List<(Place, Correction)> where 2 <= it.size <= 5

// Generated steps seldom send one page several times, so this sends versions of a page that's
// growing, each after so many more readings. They may arrive in reverse.
test "each reading is saved as it first arrived, however its page is corrected" (
  versions: Versions,
  is_reversed: Bool,
) {
  with_server(() => {
    var gauge = new_gauge(), model = Model {}, on_the_way = List<Sent>()
    model.record(edit gauge, 1, :rising_flood)
    model.summarize(edit gauge, 1)
    for (count, correction) in versions {
      model.record(edit gauge, count, :rising_flood)
      on_the_way.push(model.read_slot(gauge, 0, correction) else panic("the slot has a page"))
    }

    if is_reversed { on_the_way.reverse() }
    for sent in on_the_way {
      disagrees = sent.readings.any((number, reading) => {
        model.saved.get(number) is some(saved) and saved != reading
      })

      since = checkpoint()
      model.deliver(sent)
      model.check_replies()
      expect since.was_logged("slot 0 of trip 0 disagreed") == disagrees
    }

    model.summarize(edit gauge, 1)
  })
}

type Hydrograph = List<Water> where 4 <= it.size <= 12

// Generated steps seldom leave many floods missing at once, so this gives each page its own water.
test "requests come in the plain model's order, at any pace" (pages: Hydrograph, last: Burst) {
  with_server(() => {
    var gauge = new_gauge(), model = Model {}
    for water in pages { model.record(edit gauge, 4, water) }
    model.record(edit gauge, last % 4, :low)
    for pace in Pace.all {
      gauge.interval = pace.interval
      for pages_left in [1, 2, 3, 5, 16] { model.summarize(edit gauge, pages_left) }
    }
  })
}

// Generated steps seldom want a part of a memory that has both floods and saved readings.
test "with a stretch, requests come in the plain model's order too" (
  pages: Hydrograph,
  saved: (Slot, Place),
  back: Back,
  length: Burst,
) {
  with_server(() => {
    var gauge = new_gauge(), model = Model {}
    model.summarize(edit gauge, 0)
    for water in pages { model.record(edit gauge, 4, water) }
    model.record(edit gauge, saved.1, :low)
    if model.read_slot(gauge, saved.0) is some(sent) { model.deliver(sent) }
    model.record(edit gauge, 1, :low)
    first = max(model.levels.size - back, 0)
    model.want(first, last: first + length - 1)
    for pace in Pace.all {
      gauge.interval = pace.interval
      for pages_left in [1, 2, 3, 5, 16] { model.summarize(edit gauge, pages_left) }
    }
  })
}
