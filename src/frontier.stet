// The states that are waiting to be expanded, in buckets so that each takes only its id.
//
// A state's estimate is its pushes so far plus the bound on those that remain. The lowest estimate
// comes out first, and among equals, the state that's nearest to being solved.
import ./state_table { StateId }

pub data Entry { id: StateId, pushes: Int, remaining: Int }

pub type Frontier {
  // layers[i][r] holds the states whose estimate is `estimate + i`, and that have r remaining.
  layers: Deque<List<List<StateId>>>,
  estimate: Int,

  // The first layer's buckets below this one are empty.
  nearest: Int,
}

pub fn Frontier.new() -> Frontier { Frontier { layers: Deque(), estimate: 0, nearest: 0 } }

pub fn Frontier.add(edit self, entry: Entry) {
  require entry.pushes + entry.remaining >= @estimate

  at = entry.pushes + entry.remaining - @estimate
  while @layers.size <= at { @layers.push_back([]) }
  edit layer = @layers[at]
  while layer.size <= entry.remaining { layer.push([]) }
  layer[entry.remaining].push(entry.id)
  if at == 0 { @nearest = min(@nearest, entry.remaining) }
}

pub fn Frontier.pop(edit self) -> Entry? {
  while @layers.size > 0 {
    while @nearest < @layers[0].size {
      if @layers[0][@nearest].pop() is some(id) {
        return Entry { id, pushes: @estimate - @nearest, remaining: @nearest }
      }

      @nearest += 1
    }

    _ = @layers.pop_front()
    @estimate += 1
    @nearest = 0
  }

  none
}

test "entries come out by estimate, and then by what remains" (costs: List<(u8, u8)>) {
  var frontier = Frontier(), popped = List<(u8, u8)>()
  for id, (pushes, remaining) in costs { frontier.add(Entry { id: u32(id), pushes, remaining }) }
  while frontier.pop() is some(entry) {
    expect costs[entry.id] == (u8(entry.pushes), u8(entry.remaining))
    popped.push(costs[entry.id])
  }

  expect popped == costs.sorted_by(((pushes, remaining)) => (Int(pushes) + remaining, remaining))
}
