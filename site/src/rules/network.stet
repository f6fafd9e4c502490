// A spectral sequence is a flow. Each law is a junction, and each quantity is a pipe that runs from
// the law that has it on the right to the law that has it on the left. So the most that a quantity
// can be is a maximum flow, and the laws on one side of the bottleneck add up to the reason why.
//
// This file only proposes. The ledger and the solver check whatever it finds.
import ./law { Law, all_laws }
import ./range { Range, max_count }
import ./sequence { Values }
import ./shape { Quantity, Shape }
import ./sheet { Ranges }

// The first page and the totals are in one law each, and their other ends all meet here.
const hub = 0

type Pipe { from: Int = hub, to: Int = hub, range: Range = Range {} }

// Junction i + 1 is `laws[i]`. `touching` has each junction's pipes, by their positions in `pipes`.
pub type Network {
  laws: List<Law>,
  pipes: Map<Quantity, Pipe>,
  touching: List<List<Int>>,
  flows: List<Int>,
}

// Nothing flows at first, which is the spectral sequence that's zero everywhere.
pub fn Network.new(shape: Shape) -> Network {
  laws = all_laws(shape)
  var pipes = Map<Quantity, Pipe>()
  for at, law in laws {
    sides = law.sides(shape)
    for term in sides.left { pipes.get_or_insert(term, Pipe {}).to = at + 1 }
    for term in sides.right { pipes.get_or_insert(term, Pipe {}).from = at + 1 }
  }

  var touching = List.filled(laws.size + 1, List<Int>())
  for at, pipe in pipes.values() {
    touching[pipe.from].push(at)
    touching[pipe.to].push(at)
  }

  Network { laws, touching, flows: List.filled(pipes.size, 0), pipes }
}

pub fn Network.values(self) -> Values {
  Map.of(@pipes.keys(), quantity => (quantity, Size(@flows[@pipe_of(quantity)])))
}

// Brings a quantity into a range and keeps it there, or returns the laws that stand in the way.
pub fn Network.hold(edit self, quantity: Quantity, range: Range) -> List<Law>? {
  pipe = @pipe_of(quantity)
  goal = min(max(@flows[pipe], range.low), range.high else max_count)
  bottleneck = @push(pipe, goal)
  if bottleneck is none { @pipes.value_at(pipe).range = range }
  bottleneck
}

// The position of a range that can't be held, and the laws that stand in the way.
pub data Blocked { at: Int, laws: List<Law> }

// Holds each quantity to its range in turn, and stops at the first that's blocked.
pub fn Network.hold_all(edit self, ranges: Ranges) -> Blocked? {
  for at in 0..ranges.size {
    if @hold(ranges.key_at(at), ranges.value_at(at)) is some(laws) { return Blocked { at, laws } }
  }

  none
}

pub fn Network.release(edit self, quantity: Quantity) { @pipes[quantity].range = Range {} }

// Returns the laws that keep a quantity from reaching `goal`, or none if it can get there.
pub fn Network.probe(edit self, quantity: Quantity, goal: Int) -> List<Law>? {
  before = copy @flows
  bottleneck = @push(@pipe_of(quantity), goal)
  @flows = before
  bottleneck
}

fn Network.pipe_of(self, quantity: Quantity) -> Int {
  @pipes.position(quantity) else panic("every quantity of the grid is in some law")
}

// Sends flow round loops through a pipe until it carries `goal`, or no loop has room.
fn Network.push(edit self, pipe: Int, goal: Int) -> List<Law>? {
  ends = @pipes.value_at(pipe)
  (start, end) = if goal > @flows[pipe] { (ends.to, ends.from) } else { (ends.from, ends.to) }
  while @flows[pipe] != goal {
    came_by = @search(start, end, pipe, is_upstream: false)
    if came_by[end] is none {
      // Either side of the bottleneck would do, but the hub isn't a law.
      side = if came_by[hub] is none {
        came_by
      } else {
        @search(end, start, pipe, is_upstream: true)
      }

      return @laws_reached(side)
    }

    @send_round(@loop_to(end, pipe, came_by), (goal - @flows[pipe]).abs())
  }

  none
}

// A breadth-first search along the pipes that have room, apart from `avoided`. It gives the pipe by
// which it came to each junction.
fn Network.search(self, start: Int, end: Int, avoided: Int, is_upstream: Bool) -> List<Int?> {
  var came_by: List<Int?> = List.filled(@touching.size, none)
  var queue: List<Int> = [start], done = 0
  came_by[start] = avoided
  while done < queue.size and came_by[end] is none {
    here = queue[done]
    done += 1
    for pipe in @touching[here] {
      there = @across(pipe, here)
      if pipe == avoided or came_by[there] is not none { continue }
      if @room(pipe, if is_upstream { there } else { here }) <= 0 { continue }
      came_by[there] = pipe
      queue.push(there)
    }
  }

  came_by
}

// Each pipe of the loop that a search found, with the junction at which the flow enters it.
fn Network.loop_to(self, end: Int, closing: Int, came_by: [Int?]) -> List<(Int, Int)> {
  var legs: List<(Int, Int)> = [(closing, end)], here = end
  while came_by[here] is some(pipe) and pipe != closing {
    here = @across(pipe, here)
    legs.push((pipe, here))
  }

  legs
}

fn Network.send_round(edit self, legs: [(Int, Int)], wanted: Int) {
  var amount = wanted
  for (pipe, from) in legs { amount = min(amount, @room(pipe, from)) }
  if amount <= 0 { panic("a pipe was pushed outside its own range") }
  for (pipe, from) in legs {
    @flows[pipe] += if @pipes.value_at(pipe).from == from { amount } else { -amount }
  }
}

fn Network.across(self, pipe: Int, junction: Int) -> Int {
  ends = @pipes.value_at(pipe)
  if ends.from == junction { ends.to } else { ends.from }
}

// How much more can leave a junction through a pipe. Going against a pipe lowers its flow.
fn Network.room(self, pipe: Int, from: Int) -> Int {
  ends = @pipes.value_at(pipe)
  if ends.from != from { return @flows[pipe] - ends.range.low }
  if ends.range.high is some(high) { high - @flows[pipe] } else { max_count }
}

fn Network.laws_reached(self, came_by: [Int?]) -> List<Law> {
  var reached = List<Law>()
  for at, law in @laws {
    if came_by[at + 1] is not none { reached.push(law) }
  }

  reached
}
