// The states that are waiting to be expanded, in buckets so that each takes only its id.
//
// A state's estimate is its pushes so far plus the bound on those that remain. The lowest estimate
// comes out first, and among equals, the state that's nearest to being solved.
import ./state_table { StateId }

// What an entry is for. The search may put off the pushes of a state's idle barrels until a
// revisit, and the states that those lead to are long shots. Entries that tie come out in this
// order.
pub type Errand = usual | long_shot | revisit

pub data Entry { id: StateId, pushes: Int, remaining: Int, errand: Errand = :usual }

pub type Frontier {
  // layers[i] holds the states whose estimate is `estimate + i`, by what remains and then by
  // errand.
  layers: Deque<List<List<StateId>>>,
  estimate: Int,

  // The first layer's buckets below this one are empty.
  nearest: Int,
}

pub fn Frontier.new() -> Frontier { Frontier { layers: Deque(), estimate: 0, nearest: 0 } }

pub fn Frontier.add(edit self, entry: Entry) {
  require entry.pushes + entry.remaining >= @estimate

  at = entry.pushes + entry.remaining - @estimate
  while @layers.size <= at { @layers.push_back([]) }
  edit layer = @layers[at]
  bucket = entry.remaining * Errand.all.size + Int(entry.errand)
  while layer.size <= bucket { layer.push([]) }
  layer[bucket].push(entry.id)
  if at == 0 { @nearest = min(@nearest, bucket) }
}

pub fn Frontier.pop(edit self) -> Entry? {
  while @layers.size > 0 {
    while @nearest < @layers[0].size {
      if @layers[0][@nearest].pop() is some(id) {
        (remaining, errand) = (@nearest / Errand.all.size, Errand.all[@nearest % Errand.all.size])
        return Entry { id, pushes: @estimate - remaining, remaining, errand }
      }

      @nearest += 1
    }

    _ = @layers.pop_front()
    @estimate += 1
    @nearest = 0
  }

  none
}

test "entries come out by estimate, by what remains, and then by errand" (
  costs: List<(u8, u8, Errand)>,
) {
  var frontier = Frontier(), popped = List<(u8, u8, Errand)>()
  for id, (pushes, remaining, errand) in costs {
    frontier.add(Entry { id: u32(id), pushes, remaining, errand })
  }

  while frontier.pop() is some(entry) {
    expect costs[entry.id] == (u8(entry.pushes), u8(entry.remaining), entry.errand)
    popped.push(costs[entry.id])
  }

  expect popped == costs.sorted_by(
    ((pushes, remaining, errand)) => (Int(pushes) + remaining, remaining, Int(errand))
  )
}
