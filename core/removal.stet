// Raises the ranks of a few points, so that no cycle (see cycles.stet) goes flat or turns over.
//
// It starts from full detail, where every cycle is right, and takes the points away in the reverse
// of cutoff.stet's order. So it passes through each drawing that any detail can give. A point only
// goes if that leaves every cycle some area, and keeps to the tolerance that has been reached.
// Otherwise it stays until it can go, which gives it a higher rank. If it never can, it's pinned.
// Where nothing has to stay, the ranking is the one that it started with.

import ./chain { Chain, Link, Swing }
import ./cycles { Cycles, User }
import ./hulls { Gauge }
import ./ranking { Rank, Ranker, pinned }

type Task =
  // The border's next cluster has come due.
  | cluster

  // A loose point may be able to go.
  | point

  // It's known to keep to the tolerance too, so long as it has the same neighbors.
  | measured

  // It was waiting for this cycle, which has set aside the area that it needs.
  | woken(cycle: u32, cost: i128)

// `span` is what the point `at` had when the event was queued.
data Event { rank: Rank, border: u32, span: u32, at: u32, task: Task }

// Short spans come first, which keeps the new tree shallow.
fn is_sooner(a: Event, b: Event) -> Bool {
  if a.rank != b.rank { return a.rank < b.rank }
  if a.border != b.border { return a.border > b.border }
  (a.span, a.at) < (b.span, b.at)
}

// A point that would take `cost` from a cycle which can't spare that much.
data Waiter { cost: i128, border: u32, span: u32, at: u32 }

fn is_cheaper(a: Waiter, b: Waiter) -> Bool { a.cost < b.cost }

type Remover {
  cycles: read Cycles,
  chains: List<Chain>,
  gauges: List<Gauge>,

  // For each cycle, twice the area that it has, how much of that it has set aside for woken points,
  // and the points that need more. A waiter is out of date if its span has changed. `is_waiting`
  // marks the rest, by border and place.
  areas: List<i128>,
  set_aside: List<i128>,
  waiters: List<Heap<Waiter>>,
  is_waiting: List<List<Bool>>,

  // How many waiters have been woken since a point last went, and how many points there are.
  wakings: Int = 0,
  points: Size,

  // `rank` and `border` are the latest event's.
  events: Heap<Event> = Heap(),
  rank: Rank = 0,
  border: u32 = u32.max_value(),
  ranker: Ranker = Ranker.new(),
}

// Returns the chains with their new bends.
pub fn remove_all(cycles: Cycles, take chains: List<Chain>) -> List<Chain> {
  waiters = cycles.areas.map(_ => Heap<Waiter>())
  set_aside = cycles.areas.map(_ => i128(0))
  var areas = cycles.areas.map(_ => i128(0))
  for border, line in chains {
    area = line.swept_area()
    for User { cycle, weight } in cycles.users_of(border) { areas[cycle] += area * weight }
  }

  points = chains.sum(line => line.points.size)
  is_waiting = chains.map(line => List.filled(line.points.size, false))
  gauges = chains.map(_ => Gauge.new())
  var remover = Remover { cycles, chains, gauges, areas, set_aside, waiters, is_waiting, points }
  for border in 0..remover.chains.size { remover.queue_cluster(u32(border)) }
  while remover.events.pop(is_sooner) is some(event) { remover.handle(event) }
  for border, marks in remover.is_waiting {
    for at, is_left in marks {
      if is_left { remover.chains[border].remove(u32(at), pinned) }
    }
  }

  take remover.chains
}

fn Remover.queue_cluster(edit self, border: u32) {
  rank = @chains[border].next_rank() else return
  @events.push(Event { rank, border, span: u32.max_value(), at: 0, task: :cluster }, is_sooner)
}

fn Remover.queue_point(edit self, rank: Rank, border: u32, at: u32, task: Task) {
  @events.push(Event { rank, border, span: @chains[border].span(at), at, task }, is_sooner)
}

fn Remover.handle(edit self, event: Event) {
  Event { rank, border, span, at, task } = event
  (@rank, @border) = (rank, border)
  if task is :woken(cycle, cost) { @set_aside[cycle] -= cost }
  if task is :cluster {
    @try_cluster()
    @queue_cluster(border)
  } else if @chains[border].span(at) == span {
    @try_point(at, task)
  } else if @chains[border].span(at) > 0 {
    @queue_point(rank, border, at, :point)
  }

  for User { cycle, .. } in @cycles.users_of(border) { @wake(cycle) }
}

fn Remover.spare(self, cycle: u32) -> i128 { @areas[cycle] - @set_aside[cycle] }

// Returns a cycle that can't spare what this border's swing would take from it, and what that is.
//
// A point that was woken may use what has been set aside for others. Otherwise some that each need
// two cycles could take turns to find one of them spoken for, without end.
fn Remover.blocker(self, swing: Swing, was_woken: Bool = false) -> (u32, i128)? {
  for User { cycle, weight } in @cycles.users_of(@border) {
    limit = if was_woken { @areas[cycle] } else { @spare(cycle) }
    if swing.cost(weight) >= limit { return (cycle, swing.cost(weight)) }
  }

  none
}

// Every point that goes, goes here, so this is where a cycle would lose its area.
fn Remover.remove(edit self, at: u32) {
  edit line = @chains[@border]
  change = chain.change_of(line.points, line.links[at].before, at, line.links[at].after)
  line.remove(at, @rank)
  @wakings = 0
  for User { cycle, weight } in @cycles.users_of(@border) {
    @areas[cycle] += change * weight
    if @areas[cycle] <= 0 { panic("a point only goes if its cycles can spare the area") }
  }
}

// The root's rank is how far the border strays from the line between the cluster's ends. So the
// tolerance holds if all the points between those go now, in whatever order.
fn Remover.try_cluster(edit self) {
  cluster = @chains[@border].loosen()
  swing = Swing {}.without(@chains[@border].points, cluster)
  if @chains[@border].is_clear(cluster) and @blocker(swing) is none {
    for _, bend in reverse cluster { @remove(bend.at) }
  } else if @find_order(cluster[0].start, cluster[0].end) is some(order) {
    for at in order {
      @is_waiting[@border][at] = false
      @remove(at)
    }
  } else {
    for bend in cluster { @queue_point(@rank, @border, bend.at, :point) }
  }
}

// Looks for an order in which all the points between these two can go. As in Graham's scan, one
// that can't is kept on a stack, and is tried again when the one after it has gone.
fn Remover.find_order(self, start: u32, end: u32) -> List<u32>? {
  var kept: List<u32> = [start], order = List<u32>(), swing = Swing {}, next = start
  while next != end {
    next = @chains[@border].links[next].after
    while kept is [.., before, at] {
      longer = swing.then(chain.change_of(@chains[@border].points, before, at, next))
      if @blocker(longer) is not none { break }
      swing = longer
      order.push(at)
      kept.pop()
    }

    kept.push(next)
  }

  if kept.size == 2 { order } else { none }
}

fn Remover.try_point(edit self, at: u32, task: Task) {
  Link { before, after } = copy @chains[@border].links[at]
  swing = Swing {}.then(chain.change_of(@chains[@border].points, before, at, after))
  if @blocker(swing, task is :woken(_, _)) is some((cycle, cost)) {
    @is_waiting[@border][at] = true
    return @waiters[cycle].push(
      Waiter { cost, border: @border, span: after - before, at },
      is_cheaper,
    )
  }

  if task is not :measured {
    stray = @gauges[@border].stray(@chains[@border].points, before, after, edit @ranker)
    if stray > @rank { return @queue_point(stray, @border, at, :measured) }
  }

  @remove(at)

  // Its neighbors now have other triangles.
  for neighbor in [before, after] {
    if replace(edit @is_waiting[@border][neighbor], false) {
      @queue_point(@rank, @border, neighbor, :point)
    }
  }
}

// Queues as many of the cycle's waiters as it can now pay for, from the cheapest up.
fn Remover.wake(edit self, cycle: u32) {
  while @waiters[cycle].peek() is some(first) and first.cost < @spare(cycle) {
    Waiter { cost, border, span, at } = copy first
    @waiters[cycle].pop(is_cheaper)
    if @chains[border].span(at) != span { continue }
    @is_waiting[border][at] = false
    @set_aside[cycle] += cost
    @wakings += 1
    if @wakings > 2 * @points { panic("no point is woken more than twice before one goes") }

    // A later border has had its turn at this rank.
    @queue_point(min(@rank + Int(border > @border), pinned), border, at, :woken(cycle, cost))
  }
}
