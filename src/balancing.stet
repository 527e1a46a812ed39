// Finds the figures to round the other way, so that every kept total is close to its exact value.
//
// Picture the units flowing from the grand total down through the totals by goods, across the
// figures, and up again through the totals by time. Each total and each figure is then one edge,
// which may carry its exact value rounded up or down. The exact values are a flow within those
// bounds, and a network that has any such flow has one in whole numbers.
import graph
import ./keeping { Keeping, totals_by_goods }
import ./rounding { Rounded }
import ./scope { Place, Scope }

// The first nodes. The others are the kept totals.
const source = 0
const sink = 1
const all_goods = 2
const all_time = 3
const first_total = 4

// Returns the positions of those figures. `errors` has the error of each kept total that's over an
// inexact figure. The grand total has to be exact, and stays so.
pub fn figures_to_flip(
  places: [Place],
  rounded: Rounded,
  errors: Map<Scope, i128>,
  keeping: Keeping,
) -> List<Size> {
  var network = Network.new(errors, rounded.scale), figure_edges = List<(Size, Size)>()
  for i, error in rounded.errors {
    if error == 0 { continue }
    by_goods = network.add_totals(totals_by_goods(places[i]), all_goods)
    by_time = network.add_totals(keeping.totals_by_time(places[i]), all_time)
    figure_edges.push((i, network.edges.size))
    network.add_part(by_goods, by_time, error)
  }

  flows = network.even_out()
  figure_edges.filter(((_, edge)) => flows[edge] > 0).map(((figure, _)) => figure)
}

// The changes that can be made to a rounding. An edge points the way that a change could flow.
type Network {
  errors: read Map<Scope, i128>,
  scale: Int,
  edges: List<(Int, Int)> = [],
  capacities: List<u32> = [],
  // For each node, how much more flows into it than out of it.
  surplus: List<Int>,
  is_joined: List<Bool>,
}

fn Network.new(errors: Map<Scope, i128>, scale: Int) -> Network {
  nodes = first_total + errors.size
  Network { errors, scale, surplus: List.filled(nodes, 0), is_joined: List.filled(nodes, false) }
}

// Joins each total to the one before it, unless that's been done, and returns the last one's node.
fn Network.add_totals(edit self, totals: [Scope], root: Size) -> Size {
  var outer = root
  for total in totals {
    at = @errors.position(total) else panic("it's over an inexact figure")
    node = first_total + at
    if not replace(edit @is_joined[node], true) {
      (from, to) = if root == all_goods { (outer, node) } else { (node, outer) }
      @add_part(from, to, @errors.value_at(at))
    }

    outer = node
  }

  outer
}

// Adds a figure or a total. One that's a unit or more off is first moved just far enough, which
// leaves its two nodes uneven.
fn Network.add_part(edit self, from: Size, to: Size, error: i128) {
  change = -Int(error / @scale)
  @surplus[from] -= change
  @surplus[to] += change

  // Unless it's now exact, it may move one more unit, to the other side of its exact value.
  rest = error % @scale
  if rest < 0 { @add_edge(from, to, 1) }
  if rest > 0 { @add_edge(to, from, 1) }
}

fn Network.add_edge(edit self, from: Size, to: Size, capacity: Int) {
  @edges.push((from, to))
  @capacities.push(u32(capacity))
}

// Sends every surplus to the nodes that are short, and returns the flow on each edge.
fn Network.even_out(edit self) -> List<u32> {
  for node in 0..@surplus.size {
    surplus = @surplus[node]
    if surplus > 0 { @add_edge(source, node, surplus) }
    if surplus < 0 { @add_edge(node, sink, -surplus) }
  }

  network = graph.Network.from_edges(@surplus.size, @edges) else panic("every node is counted")
  network.max_flow(source, sink, @capacities).edge_flows
}
