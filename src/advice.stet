// Works out the waste of each offered grouping, and recommends one.
import ./census { Census }
import ./definition { Definition, Grouping, Percent }
import ./problems { Refusal, refusal }
import ./store { Store }
import ./waste { Room }

// What the table would be like under a grouping. It's exact, since rows have one size, and a
// combination only ever has one block that isn't full.
pub data Forecast { grouping: Grouping, combinations: Size, blocks: Size, room: Room }

// Returns a forecast for each offered grouping.
pub fn forecasts(store: Store) -> List<Forecast> {
  census = Census.of(store)
  definition = store.catalog.definition
  per_block = definition.rows_per_block()
  offered_groupings(definition).map(grouping => {
    sizes = census.group_sizes(definition, grouping)
    blocks = sizes.sum(rows => rows.ceil_div(per_block))
    room = Room { slots: blocks * per_block, rows: sizes.sum() }
    Forecast { grouping, combinations: sizes.size, blocks, room }
  })
}

// Returns every mix of the attributes' grains. Those that keep earlier attributes finer come first.
fn offered_groupings(definition: Definition) -> List<Grouping> {
  var groupings: List<Grouping> = [[]]
  for attribute in definition.attributes {
    groupings =
      groupings.flat_map(start => List.filled_by(attribute.grains.size, at => start + [Size(at)]))
  }

  groupings
}

// How many places down the attributes' lists of grains the grouping is, in all.
fn Forecast.coarseness(self) -> Int { @grouping.sum() }

fn Forecast.is_finer_than(self, other: Forecast) -> Bool {
  if @coarseness() != other.coarseness() { return @coarseness() < other.coarseness() }
  @combinations > other.combinations
}

// Says that `wider` coarsens some attribute more than `finer` does, and none less.
spec fn only_coarsens(wider: [Size], finer: [Size]) -> Bool {
  wider.size == finer.size
    and (every at in 0..wider.size { wider[at] >= finer[at] })
    and any at in 0..wider.size { wider[at] > finer[at] }
}

// Returns the finest grouping that meets the limit. If some are as fine as that, it's the first.
pub fn recommend(forecasts: [Forecast], limit: Percent) -> Forecast? {
  claim (result is none) == forecasts.all(forecast => not forecast.room.meets(limit))
  claim if result is some(best) { forecasts.has(best) and best.room.meets(limit) }
  claim if result is some(best) {
    every other in forecasts {
      if other.room.meets(limit) { other.grouping.sum() >= best.grouping.sum() }
    }
  }

  var best: Forecast? = none
  for forecast in forecasts {
    if not forecast.room.meets(limit) { continue }
    if best is some(so_far) and not forecast.is_finer_than(so_far) { continue }
    best = forecast
  }

  best
}

pub fn nothing_meets(limit: Percent) -> Refusal {
  refusal("no offered grouping meets the waste limit of {limit}%")
}

// Nobody is told to give up detail that they could have kept within the limit.
pub proof fn nothing_is_coarsened_needlessly(
  forecasts: [Forecast],
  limit: Percent,
  other: Forecast,
) {
  require forecasts.has(other)
  claim if recommend(forecasts, limit) is some(best)
      and only_coarsens(best.grouping, other.grouping) {
    not other.room.meets(limit)
  }
}
