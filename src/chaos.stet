// Invents scenarios that are hard on searches and watches.
import random { Rng }
import ./batch { Interval }
import ./journal { RequestId }
import ./listing { Listing, Price, Query }
import ./network { Span }
import ./scenario { Errand, NodeCount, Scenario, Step, Target }

// There are only a few of each, so that changes and searches often overlap.
pub const homes: List<Text> = ["12-elm", "7-oak", "3-pine", "5-ash", "9-birch", "2-cedar"]
const neighborhoods: List<Text> = ["Riverside", "Hilltop", "Old Town"]

table Move | weight: F64 {
  change   | 26.0
  search   | 30.0
  watch    | 3.0
  unwatch  | 4.0
  pause    | 20.0
  delay    | 5.0
  disturb  | 3.0
  slow     | 3.0
  isolate  | 2.0
  crash    | 2.0
  elect    | 3.0
  repair   | 6.0
}

// The requests so far. Watches are ended faster than they're opened, so they don't pile up.
data Requests { count: RequestId = 0, open_watches: List<RequestId> = [] }

// After the random steps, everything is repaired, and there's one last change and search.
pub fn invent(seed: Int, node_count: NodeCount, step_count: Size) -> Scenario {
  var rng = random.new(seed), steps = List<Step>(), requests = Requests {}
  weights = Move.all.map(move => move.weight)
  for _ in 0..step_count {
    move = Move.all[rng.weighted(weights) else panic("the weights are positive")]
    steps.append(steps_for(move, node_count, edit requests, edit rng))
  }

  steps.append([:heal, :restart, :wait(1s)])
  steps.append([:request(some_change(edit rng), false), :request(:search(Query {}), false)])
  Scenario { node_count, steps }
}

fn steps_for(
  move: Move,
  node_count: NodeCount,
  edit requests: Requests,
  edit rng: Rng,
) -> List<Step> {
  if move is :change | :search | :watch { requests.count += 1 }
  match move {
    :change => [:request(some_change(edit rng), true)]
    :search => [:request(:search(some_query(edit rng)), true)]
    :watch => {
      requests.open_watches.push(requests.count)
      [:request(:watch(some_query(edit rng), some_interval(edit rng)), true)]
    }
    :unwatch => {
      if requests.open_watches.is_empty() {
        return steps_for(:watch, node_count, edit requests, edit rng)
      }

      [:unwatch(requests.open_watches.swap_remove(rng.below(requests.open_watches.size)), true)]
    }
    :pause => [:wait(some_span(edit rng))]
    :delay => {
      span = some_span(edit rng)
      [:inject(if rng.chance(0.5) { :delay_commits(span) } else { :delay_notices(span) })]
    }
    :disturb => [
      :inject(match rng.below(3) {
        0 => :jitter(Duration.from_ms(rng.below(60)))
        1 => :lose(rng.below(40))
        else => :duplicate(rng.below(50))
      }),
    ]
    :slow => [:slow(some_target(node_count, edit rng), Duration.from_ms(rng.below(80)))]
    :isolate => {
      count = rng.between(1, node_count / 2)
      [:isolate(List.filled_by(count, _ => some_target(node_count, edit rng)))]
    }
    :crash => [:crash(some_target(node_count, edit rng))]
    :elect => [:elect(:node(rng.below(node_count)))]
    :repair => match rng.below(3) {
      0 => [:heal]
      1 => [:restart]
      else => [:heal, :restart]
    }
  }
}

fn some_change(edit rng: Rng) -> Errand {
  home = homes[rng.below(homes.size)]
  if rng.chance(0.35) { return :withdraw(home) }
  :list(home, Listing { price: some_price(edit rng), neighborhood: some_neighborhood(edit rng) })
}

fn some_query(edit rng: Rng) -> Query {
  if rng.chance(0.3) { return Query { neighborhood: some_neighborhood(edit rng) } }
  lowest = some_price(edit rng)
  range = Query { lowest, highest: lowest + rng.below(4) * 100_000 }
  if rng.chance(0.3) { Query { ..range, neighborhood: some_neighborhood(edit rng) } } else { range }
}

fn some_price(edit rng: Rng) -> Price { rng.between(2, 9) * 100_000 }

fn some_neighborhood(edit rng: Rng) -> Text { neighborhoods[rng.below(neighborhoods.size)] }

// Most are about as long as a round trip, and some outlast an election.
fn some_span(edit rng: Rng) -> Span {
  longest = if rng.chance(0.7) { 30 } else { 400 }
  Duration.from_ms(rng.between(1, longest))
}

// Half of the watches are plain. Some others have many batches, and some save lines for seconds.
fn some_interval(edit rng: Rng) -> Interval? {
  if rng.chance(0.5) { return none }
  longest = if rng.chance(0.5) { 400 } else { 4000 }
  Duration.from_ms(rng.between(1, longest))
}

fn some_target(node_count: NodeCount, edit rng: Rng) -> Target {
  if rng.chance(0.5) { :leader } else { :node(rng.below(node_count)) }
}
