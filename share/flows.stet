// Finds casts at one shift, as flows through a network of singers and parts. Nothing is proved of
// these, so search.stet doesn't take their answers on trust.
import graph
import ./arrangement { Part, PartId }
import ./fit { Shift, Singer }
import ./lineup { Cast }
import ./pitch { Range }

// The other nodes are the parts, and then the singers.
const source = 0
const sink = 1
const spare = 2
const first_part = 3

data Edge { from: Int, to: Int, capacity: Int = 1, cost: Int = 0 }

// A singer whom a part fits, by their positions, and how far apart their middles are.
data Pairing { singer: Int, part: Int, distance: Int }

// Distances are in half semitones, so that they're whole. A part that fits lies inside its voice.
const longest_distance = pitch.highest_note - pitch.lowest_note

fn distance(part: Range, voice: Range, shift: Shift) -> Int {
  (Int(part.low) + part.high + 2 * shift - voice.low - voice.high).abs()
}

fn pairings(parts: [Part], singers: [Singer], shift: Shift) -> List<Pairing> {
  var found = List<Pairing>()
  for i, singer in singers {
    voice = singer.range else continue
    for j, part in parts {
      if not fit.voice_window(part.range, voice).has(shift) { continue }
      found.push(Pairing { singer: i, part: j, distance: distance(part.range, voice, shift) })
    }
  }

  found
}

fn network(node_count: Size, edges: [Edge]) -> graph.Network {
  graph.Network.from_edges(node_count, edges.map(it => (it.from, it.to)))
    else panic("each edge joins two of the nodes")
}

// The parts that compete for too few singers. Together they're short of just as many as have to
// stay empty, so there are none if every part can be filled.
pub fn starved_parts(parts: [Part], singers: [Singer], shift: Shift) -> Set<PartId> {
  first_singer = first_part + parts.size
  var edges = pairings(parts, singers, shift)
    .map(it => Edge { from: first_part + it.part, to: first_singer + it.singer })
  for j in 0..parts.size { edges.push(Edge { from: source, to: first_part + j }) }
  for i in 0..singers.size { edges.push(Edge { from: first_singer + i, to: sink }) }

  flow = network(first_singer + singers.size, edges)
    .max_flow(source, sink, edges.map(it => u32(it.capacity)))
  var starved = Set<PartId>()
  for j, part in parts {
    if flow.is_source_side[first_part + j] { starved.add(part.id) }
  }

  starved
}

// Gives a part to each singer whom one fits, and a singer to each part, which has to be possible.
// Of such casts it finds the one that moves the fewest from `now`, then is the most even, and then,
// if it `weighs_voices`, suits those best.
pub fn cheapest_cast(
  parts: [Part],
  singers: [Singer],
  now: Cast,
  shift: Shift,
  weighs_voices: Bool = true,
) -> Cast {
  // A cast that isn't the cheapest can be improved by one chain of moves, which brings at most one
  // singer to each part. So each cost only has to outweigh what such a chain saves in those below.
  square_cost = parts.size * longest_distance + 1
  move_cost = (2 * singers.size + 1) * square_cost

  first_singer = first_part + parts.size
  choices = pairings(parts, singers, shift)
  var edges = choices.map(it => Edge {
    from: first_singer + it.singer,
    to: first_part + it.part,
    cost: (if weighs_voices { it.distance } else { 0 })
      + (if now.get(singers[it.singer].id) == parts[it.part].id { 0 } else { move_cost }),
  })

  for i in 0..singers.size { edges.push(Edge { from: source, to: first_singer + i }) }

  // A part's first singer goes straight to the sink. The others share an edge that has no room for
  // more than are left over, so everyone only gets through if every part is filled.
  singing = Set.of(choices.map(it => it.singer)).size
  edges.push(Edge { from: spare, to: sink, capacity: singing - parts.size })
  for j in 0..parts.size {
    edges.push(Edge { from: first_part + j, to: sink })
    for size in 1..choices.count(it => it.part == j) {
      growth_of_square = 2 * size + 1
      edges.push(Edge { from: first_part + j, to: spare, cost: growth_of_square * square_cost })
    }
  }

  (capacities, costs) = (edges.map(it => u32(it.capacity)), edges.map(it => u32(it.cost)))
  flow = network(first_singer + singers.size, edges)
    .min_cost_flow(source, sink, capacities, costs, singing)
  var cast = Cast()
  for edge, choice in choices {
    if flow.edge_flows[edge] > 0 { cast[singers[choice.singer].id] = parts[choice.part].id }
  }

  cast
}
