import ./samples

fn demand(index: Size, now: Size, peak: Size, end: Size) -> Demand {
  Demand { group_index: index, now, peak, end, pending_watts: 0, has_begun: false }
}

fn budget(demands: [Demand], spare: Int, paused: [Demand] = []) -> Budget {
  Budget { demands, spare, paused }
}

fn groups(demands: [Demand]) -> List<Int> { demands.map(demand => Int(demand.group_index)) }

test "a magnet draws its coil's heat, rounded up, and more while it ramps" {
  magnet = Magnet { ..samples.magnet("A"), ohms: 0.25, ramp_watts: 300 }
  expect draw(magnet, 100, false) == 2500
  expect draw(magnet, 100.001, false) == 2501
  expect draw(magnet, 0, true) == 300
  expect draw(Magnet { ..magnet, ohms: 100 }, 200_000, false) == 4_000_000_000_000
}

test "groups move together as far as their peaks fit" {
  demands = [demand(0, 10, 60, 10), demand(1, 10, 60, 10), demand(2, 10, 60, 10)]
  expect groups(budget(demands, 150).admit()) == [0, 1, 2]
  expect groups(budget(demands, 149).admit()) == [0, 1]
  expect groups(budget(demands, 49).admit()) == []
}

test "a group that gives power back makes room for one that takes it" {
  demands = [demand(0, 0, 50, 50), demand(1, 60, 65, 10)]
  expect groups(budget(demands, 10).queue()) == [1, 0]
  expect groups(budget(demands, 10).admit()) == [1]
}

test "a small group doesn't take the room that a waiting sweep needs" {
  demands = [demand(0, 0, 20, 20), demand(1, 0, 100, 10), demand(2, 10, 40, 0)]
  expect groups(budget(demands, 100).queue()) == [2, 1, 0]
  expect groups(budget(demands, 100).admit()) == [2]
}

test "a group that can never fit holds nobody up" {
  expect groups(budget([demand(0, 0, 500, 10), demand(1, 0, 20, 20)], 100).admit()) == [1]
}

test "a group that has begun keeps its power" {
  begun = Demand { ..demand(1, 0, 80, 80), has_begun: true }
  expect groups(budget([demand(0, 0, 100, 10), begun], 100).admit()) == [1]
}

test "over the limit, only a group that has begun and will draw no more may move" {
  rising = Demand { ..demand(0, 50, 51, 0), has_begun: true }
  falling = Demand { ..demand(1, 50, 50, 10), has_begun: true }
  expect groups(budget([rising, falling, demand(2, 50, 50, 10)], -5).admit()) == [1]
}

test "over the limit, a ramp that has power kept for it waits for another group to come down" {
  unsent = Demand { ..demand(0, 50, 50, 10), pending_watts: 20, has_begun: true }
  falling = Demand { ..demand(1, 50, 50, 10), has_begun: true }
  expect groups(budget([unsent, falling], -5).queue()) == [1, 0]
  expect groups(budget([unsent, falling], -5).admit()) == [1]
  expect groups(budget([unsent, falling], 0).admit()) == [1, 0]
}

fn under_way(index: Size, now: Size, peak: Size, end: Size) -> Demand {
  Demand { ..demand(index, now, peak, end), has_begun: true }
}

test "while a group that has begun lacks power, only those that will draw no more may start" {
  demands = [
    demand(0, 10, 20, 11),
    demand(1, 10, 20, 10),
    under_way(2, 0, 10, 10),
    under_way(3, 0, 200, 10),
    under_way(4, 50, 200, 10),
    demand(5, 0, 101, 10),
    demand(6, 10, 105, 0),  // It's only short of the power that group 2 will take.
  ]

  expect groups(budget(demands, 100).queue()) == [2, 1]
    and groups(budget(demands, 100).admit()) == [2, 1]
  expect budget(demands, 100).shortages().filter((_, why) => why is not :not_enough)
    == Map.of_pairs([(0, Shortage.kept_for(3))])
  expect budget(demands, 100).shortages().keys() == [0, 3, 4, 5, 6]
}

test "power is kept for a group that has begun and is waiting for its turn" {
  demands = [under_way(0, 50, 110, 0), under_way(1, 0, 80, 10), demand(2, 10, 20, each(0, 20))]
  expect groups(budget(demands, 100).queue()) == [0, 1, 2]
  expect budget(demands, 100).shortages()
    == Map.of_pairs([(1, Shortage.not_enough), (2, :kept_for(1))])
}

// Tries every order.
fn can_all_finish(demands: [Demand], spare: Int) -> Bool {
  if demands.is_empty() { return true }
  demands.any(first => {
    rest = demands.filter(other => other.group_index != first.group_index)
    first.peak - first.now <= spare and can_all_finish(rest, spare + first.now - first.end)
  })
}

test "every group is queued if any order could restore them all" (
  watts: [(u8, u8, u8); 5],
  spare: u8,
) {
  var demands = List<Demand>()
  for index, (now, rise, end) in watts {
    demands.push(demand(index, now, max(Int(now), Int(end)) + rise, end))
  }

  expect (budget(demands, spare).queue().size == 5) == can_all_finish(demands, spare)
}

// ## Paused groups

test "a group may use a paused one's room on its way, but may not take it for good" {
  paused = [under_way(0, 50, 120, 10)]
  expect groups(budget([demand(1, 10, 110, 40)], 100, paused).admit()) == [1]

  expect groups(budget([demand(1, 10, 110, 41)], 100, paused).queue()) == []
  expect budget([demand(1, 10, 110, 41), demand(2, 10, 111, 41)], 100, paused).shortages()
    == Map.of_pairs([(1, Shortage.kept_for(0)), (2, :not_enough)])
}

test "while a paused group lacks power, only those that have begun or will draw no more may move" {
  paused = [under_way(0, 0, 5, 5), under_way(1, 0, 200, 10), under_way(2, 0, 300, 10)]
  demands = [demand(3, 10, 20, 11), demand(4, 10, 20, 10), under_way(5, 0, 10, 10)]
  expect groups(budget(demands, 100, paused).admit()) == [5, 4]
  expect budget(demands, 100, paused).shortages() == Map.of_pairs([(3, Shortage.kept_for(1))])
}

test "power is kept for the first group that lacks it, whether or not it's paused" {
  (waiting, paused) = each((0, 1), (1, 0))
  demands = [under_way(waiting, 0, 200, 10), demand(2, 10, 20, 20)]
  expect budget(demands, 100, [under_way(paused, 0, 200, 10)]).shortages().get(2) == :kept_for(0)
}

test "a paused group's room isn't given away on the promise of power that's yet to come back" {
  (demands, paused) = ([demand(1, 0, 20, 20), demand(2, 50, 50, 0)], [under_way(0, 0, 100, 0)])
  expect groups(budget(demands, 100, paused).queue()) == [2, 1]
  expect groups(budget(demands, 100, paused).admit()) == [2]
}

test "paused groups are kept room to finish in turn, and not all at once" {
  paused = [under_way(0, 50, 50, 0), under_way(1, 0, 60, 10), under_way(2, 0, 60, 20)]
  expect groups(budget([demand(3, 0, 15, 15), demand(4, 0, 5, 5)], 100, paused).admit()) == [3, 4]
  expect budget([demand(3, 0, 15, 15), demand(4, 0, 6, 6)], 100, paused).shortages()
    == Map.of_pairs([(4, Shortage.kept_for(1))])
}

test "paused groups that could all finish still can, once the queue is done" (
  watts: [(u8, u8, u8, Bool); 5],
  spare: [u8; 3],
) {
  var demands = List<Demand>(), paused = List<Demand>()
  for index, (now, rise, end, is_paused) in watts {
    peak = max(Int(now), Int(end)) + rise
    if is_paused {
      paused.push(under_way(index, now, peak, end))
    } else {
      demands.push(demand(index, now, peak, end))
    }
  }

  room = spare.sum(part => Int(part))
  left = room - budget(demands, room, paused).queue().sum(done => done.end - done.now)
  if can_all_finish(paused, room) { expect can_all_finish(paused, left) }
}
