// Chooses the parties and the cabs to put in a tick's table. Thousands may be waiting for one cab,
// or one kind, while hundreds of others stand idle, so it leaves out those that can't be in the
// best plan.
part shortlist_proofs

import ./dispatch { Ride }
import ./fleet { Fleet }
import ./plans { Pair, is_rising }
import ./queues { Need, Queues, meets, need_of }
import ./rules
import ./shift { Room, Seconds, Shift }

// Both lists hold positions in the shift's lists, in rising order.
pub data Shortlist { parties: List<Size>, cabs: List<Size> }

pub fn Shortlist.of(shift: Shift, fleet: Fleet, queues: Queues, now: Int) -> Shortlist {
  proved require fleet.knows_cabs(shift), queues.knows_parties(shift, fleet.rides)
  proved require queues.is_up_to_date(shift, now)
  claim is_rising(result.parties)
    and every party in result.parties { rules.is_waiting(shift, fleet.rides, party, now) }
  claim is_rising(result.cabs) and every cab in result.cabs { fleet.is_free(cab, now) }
  claim has_every_contender(shift, fleet.rides, now, result.parties)
  claim has_every_match(shift, fleet.rides, now, result.parties, result.cabs)
  claim never panics

  free = fleet.free_cabs(now)
  rooms = rooms_of(shift, free)
  var parties = List<Size>(), is_wanted = List.filled(shift.cabs.size, false)
  for need, queue in queues.by_need {
    invariant is_wanted.size == shift.cabs.size
    invariant every party in parties { rules.is_waiting(shift, fleet.rides, party, now) }
    invariant every party: Size {
      every cab: Size {
        if rules.may_send(shift, fleet.rides, now, cab, party)
            and not _rest.has(need_of(shift, party)) {
          is_wanted[cab] and (parties.has(party) or is_outdone(shift, fleet.rides, now, cab, party))
        }
      }
    }

    cabs = cabs_for(shift, fleet, need, free, rooms, now)
    if cabs.is_empty() { continue }
    prove share_cabs(shift, fleet.rides, now, queue, cabs)
    parties.append(contenders(shift, fleet, queue, cabs, now))
    mark(cabs, edit is_wanted)
  }

  Shortlist { parties: in_order_of_call(parties), cabs: free.filter(cab => is_wanted[cab]) }
}

fn mark(cabs: [Size], edit is_marked: List<Bool>) {
  proved require every cab in cabs { cab < is_marked.size }
  claim is_marked.size == old is_marked.size
  claim every cab, was_marked in old is_marked { is_marked[cab] == (was_marked or cabs.has(cab)) }

  for cab in cabs { is_marked[cab] = true }
}

// Also drops any repeats.
fn in_order_of_call(take parties: List<Size>) -> List<Size> {
  claim is_rising(result) and every party: Size { result.has(party) == (old parties).has(party) }

  parties.sort()
  parties.dedup()
  parties
}

// Cabs come in just a few sizes, so it's much quicker to ask about each size than about each cab.
fn rooms_of(shift: Shift, cabs: [Size]) -> List<Room> {
  proved require every cab in cabs { cab < shift.cabs.size }
  claim every cab in cabs { result.has(shift.cabs[cab].room()) }

  var rooms = List<Room>()
  for cab in cabs { rooms.push_unique(shift.cabs[cab].room()) }
  rooms
}

// Returns the free cabs that meet the need. `rooms` has each free cab's room.
fn cabs_for(
  shift: Shift,
  fleet: Fleet,
  need: Need,
  free: [Size],
  rooms: [Room],
  now: Int,
) -> List<Size> {
  proved require fleet.stands.size == shift.cabs.size,
    if need is :cab(cab) { cab < shift.cabs.size }
  proved require every cab: Size { free.has(cab) == fleet.is_free(cab, now) }
  proved require every cab in free { cab < shift.cabs.size and rooms.has(shift.cabs[cab].room()) }
  claim every cab: Size {
    result.has(cab) == (fleet.is_free(cab, now) and meets(shift, cab, need))
  }

  match need {
    :cab(cab) if fleet.stands[cab].since <= now => [cab]
    :room(least) if rooms.any(room => room.holds(least)) =>
      free.filter(cab => need.is_met_by(shift, cab))
    else => []
  }
}

// Returns those in the queue who might get one of its cabs, perhaps with repeats. Each of n cabs
// only needs its n best parties, since the other cabs always leave it one of them.
fn contenders(shift: Shift, fleet: Fleet, queue: [Size], cabs: [Size], now: Int) -> List<Size> {
  proved require fleet.knows_cabs(shift), is_rising(queue)
  proved require share_cabs(shift, fleet.rides, now, queue, cabs)
  claim every party in result { queue.has(party) }
  claim every cab in cabs {
    leaves_out_the_outdone(shift, fleet.rides, now, cab, queue, result)
  }

  claim never panics

  if not is_worth_trimming(shift, queue, cabs.size, now) { return queue }

  var parties = List<Size>()
  for cab in cabs {
    best = best_for(shift, fleet, cab, queue, cabs.size, now)
    proof the_best_outdo_the_rest(shift, fleet.rides, now, queue, cabs, cab, best)
    parties.append(best)

    // Overdue parties rank the same for every cab, so the other cabs would only repeat this list.
    if best.all(party => shift.overdue_since(party, now) is not none) {
      prove every other in cabs {
        leaves_out_the_outdone(shift, fleet.rides, now, other, queue, best)
      } by {
        the_best_outdo_the_rest(shift, fleet.rides, now, queue, cabs, other, best)
      }

      break
    }
  }

  parties
}

// The n cabs' lists can hold n × n parties between them, so they may cover any queue that's
// shorter. But if n parties are overdue, every list has just the same n.
fn is_worth_trimming(shift: Shift, queue: [Size], cab_count: Size, now: Int) -> Bool {
  proved require every party in queue { party < shift.parties.size }
  claim if result { queue.size >= cab_count }

  queue.size >= i128(cab_count) * cab_count
    or queue.count(party => shift.overdue_since(party, now) is not none) >= cab_count
}

// A party's place in line for one cab. The fields are compared in turn, and the least goes first.
data Precedence {
  overdue_since: Int = Int.max_value(),  // A party that isn't overdue comes after all that are.
  drive: Seconds = 0,                    // This only counts for a party that isn't overdue.
  party: Size,                           // Parties are numbered in order of call.
}

Precedence is Ordered

// Returns the first so many parties that the cab would go to.
fn best_for(
  shift: Shift,
  fleet: Fleet,
  cab: Size,
  queue: [Size],
  count: Size,
  now: Int,
) -> List<Size> {
  proved require fleet.knows_cabs(shift), cab < shift.cabs.size, 1 <= count <= queue.size
  proved require is_rising(queue), every party in queue { party < shift.parties.size }
  claim result.size == count and are_best(shift, fleet.rides, now, cab, queue, result)
  claim never panics

  drives = shift.travel[fleet.stands[cab].place]
  var best = List<Precedence>()
  var cutoff: Precedence? = none  // This is the last of the best, once there are enough.
  for at, party in queue {
    invariant best.size == min(at, count) and cutoff == best.get(count - 1)
    invariant every i in 0..best.size {
      every j in 0..i { best[j] < best[i] }
    }

    invariant every kept in best {
      queue[..at].has(kept.party) and is_precedence(shift, fleet.rides, now, cab, kept)
    }

    invariant every other in queue[..at] {
      (any kept in best { kept.party == other })
        or (best.size == count
          and goes_before(shift, fleet.rides, now, cab, best[count - 1].party, other))
    }

    precedence = match shift.overdue_since(party, now) {
      some(overdue_since) => Precedence { overdue_since, party }
      none => Precedence { drive: drives[shift.parties[party].pickup], party }
    }

    prove is_precedence(shift, fleet.rides, now, cab, precedence)
    if cutoff is some(last) and last < precedence { continue }
    best.insert(best.partition_point(kept => kept < precedence), precedence)
    best.truncate(count)
    cutoff = best.get(count - 1)
  }

  best.map(kept => kept.party)
}
