// Works out the waste of each offered grouping, and recommends one.
import ./census { Census }
import ./definition { Attribute, Definition, Grouping, Percent }
import ./problems { Refusal, refusal }
import ./store { Store }
import ./waste { Room }

// What the table would be like under a grouping. It's exact, since rows have one size, and a
// combination only ever has one block that isn't full.
pub data Forecast { grouping: Grouping, combinations: Size, blocks: Size, room: Room }

// Returns a forecast for each offered grouping.
pub fn forecasts(store: Store) -> List<Forecast> {
  claim if succeeds {
    every grouping: Grouping {
      result.any(forecast => forecast.grouping == grouping)
        == is_mix_of(store.catalog.definition.attributes, grouping)
    }
  }

  // Each forecast counts as many rows as the table has.
  claim if succeeds {
    every forecast in result { forecast.room.rows == store.catalog.map.row_count }
  }

  census = Census.of(store)
  definition = store.catalog.definition
  offered_groupings(definition).map(grouping => forecast_for(grouping, census, definition))
}

fn forecast_for(grouping: Grouping, census: Census, definition: Definition) -> Forecast {
  claim result.grouping == grouping and result.room.rows == census.row_count()

  per_block = definition.rows_per_block()
  sizes = census.group_sizes(definition, grouping)
  blocks = sizes.sum(rows => rows.ceil_div(per_block))
  room = Room { slots: blocks * per_block, rows: sizes.sum() }
  Forecast { grouping, combinations: sizes.size, blocks, room }
}

// Says that the grouping chooses one of each attribute's grains.
spec fn is_mix_of(attributes: [Attribute], grouping: [Size]) -> Bool {
  grouping.size == attributes.size
    and every at, attribute in attributes { grouping[at] < attribute.grains.size }
}

// Returns every mix of the attributes' grains. Those that keep earlier attributes finer come first.
fn offered_groupings(definition: Definition) -> List<Grouping> {
  claim every grouping: Grouping {
    result.has(grouping) == is_mix_of(definition.attributes, grouping)
  }

  var groupings: List<Grouping> = [[]]
  for done, attribute in definition.attributes {
    // So far, the groupings are the mixes of the earlier attributes.
    invariant every grouping: Grouping {
      groupings.has(grouping) == is_mix_of(definition.attributes[..done], grouping)
    }

    groupings = with_each_choice(groupings, attribute.grains.size)
  }

  groupings
}

// Follows each of the starts with each number below `choices`.
fn with_each_choice(starts: [Grouping], choices: Size) -> List<Grouping> {
  claim every grouping: Grouping {
    result.has(grouping)
      == (grouping.last() is some(last)
        and last < choices
        and starts.has(grouping[..grouping.size - 1]))
  }

  starts.flat_map(start => List.filled_by(choices, at => start + [Size(at)]))
}

// How many places down the attributes' lists of grains the grouping is, in all.
fn Forecast.coarseness(self) -> Int { @grouping.sum() }

fn Forecast.is_finer_than(self, other: Forecast) -> Bool {
  if @coarseness() != other.coarseness() { return @coarseness() < other.coarseness() }
  @combinations > other.combinations
}

// Says that `wider` coarsens some attribute more than `finer` does, and none less.
spec fn only_coarsens(wider: [Size], finer: [Size]) -> Bool {
  wider.size == finer.size
    and (every at in 0..wider.size { wider[at] >= finer[at] })
    and any at in 0..wider.size { wider[at] > finer[at] }
}

// Returns the finest grouping that meets the limit. If some are as fine as that, it's the first.
pub fn recommend(forecasts: [Forecast], limit: Percent) -> Forecast? {
  claim (result is none) == forecasts.all(forecast => not forecast.room.meets(limit))
  claim if result is some(best) { forecasts.has(best) and best.room.meets(limit) }
  claim if result is some(best) {
    every other in forecasts {
      if other.room.meets(limit) { other.grouping.sum() >= best.grouping.sum() }
    }
  }

  // A tie goes to the one with more combinations.
  claim if result is some(best) {
    every other in forecasts {
      if other.room.meets(limit) and other.grouping.sum() == best.grouping.sum() {
        other.combinations <= best.combinations
      }
    }
  }

  var best: Forecast? = none
  for forecast in forecasts {
    if not forecast.room.meets(limit) { continue }
    if best is some(so_far) and not forecast.is_finer_than(so_far) { continue }
    best = forecast
  }

  best
}

pub fn nothing_meets(limit: Percent) -> Refusal {
  refusal("no offered grouping meets the waste limit of {limit}%")
}

// Nobody is told to give up detail that they could have kept within the limit.
pub proof fn nothing_is_coarsened_needlessly(
  forecasts: [Forecast],
  limit: Percent,
  other: Forecast,
) {
  require forecasts.has(other)
  claim if recommend(forecasts, limit) is some(best)
      and only_coarsens(best.grouping, other.grouping) {
    not other.room.meets(limit)
  }
}
