// The stored data, and the rules that every change to it has to follow.
import server/saved_state
import server/store
import ./gauges { Gauge, Level, Name, Summary }

pub type State { pub readonly gauges: store.Table<Name, Gauge> = store.Table() }

pub State is store.Tables

pub const database = saved_state.Database<State>.new()

pub fn State.new() -> State { State {} }

pub State is saved_state.Stored {
  // This runs after every change, and nothing is saved if a rule is broken.
  fn rules(before: State, after: State, edit tx: saved_state.Tx) {
    only_moves_on = after.gauges.all_changes(before.gauges, (_, was, now) => {
      earlier = was else return true
      now is some(later) and later.memory == earlier.memory and later.recorded >= earlier.recorded
    })

    tx.guard_rule("a gauge keeps its memory, and its count never goes back", only_moves_on)
  }
}

pub fn State.take_summary(
  edit self,
  name: Name,
  summary: Summary,
  flood_level: Level,
  now: Moment,
) {
  var gauge = @gauges.get(name) else return @gauges.insert(name, Gauge(summary, flood_level, now))
  gauge.take_summary(summary, flood_level, now)
  @gauges.put(name, gauge)
}
