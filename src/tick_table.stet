// Puts a tick's shortlist in a table of pickup times, and turns the table's best plan into rides.
part tick_table_proofs

import ./dispatch { Ride }
import ./fleet { Fleet }
import ./plans { Cost, Costs, Pair, is_rising }
import ./priority
import ./queues { need_of }
import ./rules
import ./shift { Seconds, Shift }
import ./shortlist { has_every_match, is_best_among, serves_only }

// Returns the best round that serves only these parties, in order of call.
pub fn best_round(
  shift: Shift,
  fleet: Fleet,
  parties: [Size],
  cabs: [Size],
  now: Int,
) -> List<Ride> {
  proved require fleet.knows_cabs(shift), now + 2 * Seconds.max_value() <= Int.max_value()
  proved require is_rising(parties),
    every party in parties { rules.is_waiting(shift, fleet.rides, party, now) }
  proved require is_rising(cabs), every cab in cabs { fleet.is_free(cab, now) }
  proved require has_every_match(shift, fleet.rides, now, parties, cabs)
  claim rules.is_round(shift, fleet.rides, now, result) and rules.is_in_order(shift, result)
  claim every ride in result { parties.has(ride.party) }
  claim is_best_among(shift, fleet.rides, now, parties, result)
  claim rules.spares_last_cabs(shift, fleet.rides, now, result)
  claim never panics

  costs = pickup_times(shift, fleet, parties, cabs)
  spec times = costs
  ranked = rank_overdue(shift, parties, now)
  plan = priority.best_plan(costs, ranked)
  round = plan.map(pair => fleet.ride_for(shift, parties[pair.party], cabs[pair.cab], now))
  proof best_plan_beats_listed_options(
    shift, fleet.rides, now, parties, cabs, times, ranked, plan, round,
  )
  round
}

// Has a row for each of the parties, and a column for each of the cabs.
fn pickup_times(shift: Shift, fleet: Fleet, parties: [Size], cabs: [Size]) -> Costs {
  proved require fleet.knows_cabs(shift), is_rising(parties)
  proved require every party in parties { party < shift.parties.size }
  proved require every cab in cabs { cab < shift.cabs.size }
  claim has_pickup_times(shift, fleet.rides, parties, cabs, result)
  claim never panics

  proof pigeonhole_in_range(parties, party => party, 0, shift.parties.size)
  Costs { cab_count: cabs.size, rows: parties.map(party => pickup_row(shift, fleet, party, cabs)) }
}

fn pickup_row(shift: Shift, fleet: Fleet, party: Size, cabs: [Size]) -> List<Cost?> {
  proved require fleet.knows_cabs(shift), party < shift.parties.size
  proved require every cab in cabs { cab < shift.cabs.size }
  claim is_pickup_row(shift, fleet.rides, party, cabs, result)
  claim never panics

  need = need_of(shift, party)
  pickup = shift.parties[party].pickup
  cabs.map(cab => {
    if need.is_met_by(shift, cab) {
      some(shift.travel[fleet.stands[cab].place][pickup])
    } else {
      none
    }
  })
}

// Returns where the overdue parties are in `parties`, by when they fell due and then in that order.
fn rank_overdue(shift: Shift, parties: [Size], now: Int) -> List<Size> {
  proved require is_rising(parties), every party in parties { party < shift.parties.size }
  claim ranks_the_overdue(shift, now, parties, result)

  var keys = List<(Int, Size)>()
  for row, party in parties {
    invariant keys.all_distinct(key => key.1)
    invariant every key in keys {
      key.1 < row and rules.due_at(shift, parties[key.1]) == key.0 and key.0 <= now
    }

    invariant every done in 0..row {
      if rules.is_overdue(shift, parties[done], now) {
        any key in keys { key.1 == done }
      }
    }

    if shift.overdue_since(party, now) is some(due) { keys.push((due, row)) }
  }

  keys.sort()
  keys.map(key => key.1)
}
