fn hop(train: Int, from: Int, to: Int) -> Hop {
  Hop { train: TrainId(train), from: StationId(from), to: StationId(to) }
}

fn path(hops: [Hop], from: Int, to: Int) -> List<Hop>? {
  ways_to(StationId(to), hops).paths.get(StationId(from))
}

test "a tin takes the train with the fewest stops" {
  slow = [hop(1, 1, 2), hop(1, 2, 3), hop(1, 3, 4)]
  expect path(slow, 1, 4) == slow
  expect path(slow + [hop(2, 1, 3)], 1, 4) == [hop(2, 1, 3), hop(1, 3, 4)]
}

test "a tin doesn't change trains if one as quick goes all the way" {
  expect path([hop(1, 1, 2), hop(2, 1, 2), hop(2, 2, 3)], 1, 3) == [hop(2, 1, 2), hop(2, 2, 3)]
}

test "a train doesn't carry tins against its direction" {
  expect path([hop(1, 1, 2)], 2, 1) is none
  expect path([], 1, 1) == []
}

type Small = Int where 0 <= it <= 4

// The fewest hops between two stations, by trying every path.
fn fewest_hops(hops: [Hop], from: StationId, to: StationId, most: Int) -> Int? {
  if from == to { return 0 }
  if most == 0 { return none }
  onward =
    hops.filter(hop => hop.from == from).filter_map(hop => fewest_hops(hops, hop.to, to, most - 1))
  (try onward.min()) + 1
}

test "the path is as short as any" (links: List<(Small, Small, Small)>, from: Small, to: Small) {
  hops = links.map(((train, start, end)) => hop(train, start, end))
  expect path(hops, from, to)?.size == fewest_hops(hops, StationId(from), StationId(to), 4)
}
