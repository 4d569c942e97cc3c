// The proof that `picks_of` leaves out nothing that a change saves.
part of overlap

// Going by what `changed` promises to save, `picks_of` leaves nothing out. Each reference that the
// book gains is to one of the change's picks, or to a door that's new. A division or a join only
// hands on what its rounds refer to.
pub proof fn only_picks_are_saved(before: Book, after: Book, change: Change) {
  require change is not :divide(_, _, _, _) | :join(_, _) | :replace(_)
  require is_made(before, after, change) and leaves_the_rest(before, after, change)
  require adds_nothing_else(before, after, change)

  spec picks = picks_of(before, change)
  claim every id, it in after.customers {
    was = before.customers.get(id)
    (was?.home == it.home or not before.doors.has(it.home) or picks.has(:door(it.home)))
      and (was?.office == it.office
        or not before.doors.has(it.office)
        or picks.has(:door(it.office)))
  }

  claim every id, it in after.doors {
    if it.round is some(round) and before.doors.get(id)?.round != round { picks.has(:round(round)) }
  }

  claim every id, it in after.rounds {
    was = before.rounds.get(id)
    (was?.station == it.station or picks.has(:station(it.station)))
      and (was?.crew == it.crew or has_crew(picks, it.crew))
  }

  claim every id, it in after.trains {
    was = before.trains.get(id)
    (was?.calls == it.calls or every call in it.calls { picks.has(:station(call)) })
      and (was?.crew == it.crew or has_crew(picks, it.crew))
  }

  claim every id, it in after.trains {
    every trip: Trip {
      every round: RoundId {
        if it.shares.on(trip).get(round) is some(carrier)
            and before.trains.get(id)?.shares.on(trip).get(round) != carrier {
          picks.has(:round(round)) and picks.has(:carrier(carrier))
        }
      }
    }
  }

  prove if change is :train(id, train) {
    was = find(before.trains, id)
    (was?.crew == train.crew or has_crew(picks, train.crew))
      and (was?.shares == train.shares or has_shares(picks, train.shares))
  }

  match change {
    :customer(id, _, _, _, _) => {
      if id is none { few_are_new(before.customers, after.customers) }
      few_are_new(before.doors, after.doors)
    }
    :door(none, _, _) => few_are_new(before.doors, after.doors)
    :round(none, _, _) => few_are_new(before.rounds, after.rounds)
    :train(none, _) => few_are_new(before.trains, after.trains)
    else => {}
  }
}

spec fn has_crew(picks: [Pick], crew: Crew) -> Bool {
  (every id in crew.out { picks.has(:carrier(id)) })
    and every id in crew.back { picks.has(:carrier(id)) }
}

spec fn has_shares(picks: [Pick], shares: Shares) -> Bool {
  every trip: Trip {
    every round: RoundId {
      if shares.on(trip).get(round) is some(id) {
        picks.has(:round(round)) and picks.has(:carrier(id))
      }
    }
  }
}

// A map that has lost no key has no more new ones than it has grown by.
proof fn few_are_new<K: Key + Copy, V>(before: Map<K, V>, after: Map<K, V>) {
  require every id, _ in before { after.has(id) }

  spec added = after.keys().filter(id => not before.has(id))
  claim before.size + added.size <= after.size
  claim every id, _ in after { before.has(id) or added.has(id) }

  pigeonhole(before.keys() + added, id => id, after.keys())
}
