// Why a network whose spans are all 1 has its matrix's cycle time. Each loop of the matrix is a
// loop of the network, and each loop of the network is one of the matrix that's at least as slow.

part of maxplus

spec fn has_same_links(network: Network, matrix: Matrix) -> Bool {
  matrix.row_count == network.event_count
    and matrix.column_count == network.event_count
    and (every link in network.links {
      link.span == 1 and matrix.rows[link.to][link.from] is some(delay) and delay >= link.delay
    })
    and every to in 0..network.event_count {
      every from in 0..network.event_count {
        matrix.rows[to][from] is none
          or any link in network.links { is_entry(matrix, link, from, to) }
      }
    }
}

spec fn is_entry(matrix: Matrix, link: NetworkLink, from: Int, to: Int) -> Bool {
  require 0 <= from < matrix.column_count, 0 <= to < matrix.row_count

  link.from == from and link.to == to and matrix.rows[to][from] == link.delay
}

proof fn single_span_totals(links: [NetworkLink], path: [Size]) {
  require every number in path { number < links.size and links[number].span == 1 }
  claim span_of(links, path) == path.size and is_sum_of_ints(delay_of(links, path), path.size)
  decreases path.size

  if path.size > 0 { single_span_totals(links, path[..path.size - 1]) }
}

proof fn route_matches_path(network: Network, matrix: Matrix, path: [Size], route: [Size]) {
  require has_same_links(network, matrix), route.size == path.size + 1
  require every event in route { event < network.event_count }
  require every step, number in path {
    number < network.links.size
      and network.links[number].from == route[step]
      and network.links[number].to == route[step + 1]
  }

  claim is_route(matrix.rows, route)
    and route_delay(matrix.rows, route) >= delay_of(network.links, path)
  claim if every step, number in path {
    is_entry(matrix, network.links[number], route[step], route[step + 1])
  } {
    route_delay(matrix.rows, route) == delay_of(network.links, path)
  }

  decreases path.size

  if path.size > 0 {
    route_matches_path(network, matrix, path[..path.size - 1], route[..path.size])
  }
}

proof fn matrix_has_loop(network: Network, matrix: Matrix, path: [Size], events: [Size]) {
  require has_same_links(network, matrix), is_closed(network.links, path), events.size == path.size
  require every step, number in path { events[step] == network.links[number].from }
  claim is_loop(matrix.rows, events)
    and loop_delay(matrix.rows, events) >= delay_of(network.links, path)
  claim span_of(network.links, path) == events.size

  route_matches_path(network, matrix, path, events + [events[0]])
}

proof fn network_is_no_quicker(network: Network, matrix: Matrix, cycle: Cycle) {
  require has_same_links(network, matrix), is_loop(matrix.rows, cycle.events)
  claim any path: List<Size> {
    is_closed(network.links, path)
      and span_of(network.links, path) == cycle.events.size
      and delay_of(network.links, path) == loop_delay(matrix.rows, cycle.events)
  }

  spec route = cycle.events + [cycle.events[0]]
  spec found = range_list(0, cycle.events.size)
    .map(step => entry_link(network, matrix, route[step], route[step + 1]))
  single_span_totals(network.links, found)
  route_matches_path(network, matrix, found, route)
}

// The number of the link that gives the matrix this entry.
spec fn entry_link(network: Network, matrix: Matrix, from: Int, to: Int) -> Size {
  require 0 <= from < matrix.column_count, 0 <= to < matrix.row_count

  network.links.find_where(link => is_entry(matrix, link, from, to)) else 0
}

proof fn paces_agree(network: Network, matrix: Matrix, ours: NetworkCycle, theirs: Cycle) {
  spec delay = delay_of(network.links, ours.links)
  spec span = span_of(network.links, ours.links)

  require is_cycle_of(matrix.rows, theirs),
    is_loop(matrix.rows, ours.events),
    span == ours.events.size
  require ours.time.numerator * span == delay * ours.time.denominator
  require delay <= loop_delay(matrix.rows, ours.events)
  require loop_delay(matrix.rows, ours.events) * theirs.time.denominator
    <= theirs.time.numerator * span
  require loop_delay(matrix.rows, theirs.events) * span <= delay * theirs.events.size

  claim ours.time == theirs.time

  prove ours.time.numerator * theirs.time.denominator
    == theirs.time.numerator * ours.time.denominator
  fraction.equal_means_same_value(ours.time, theirs.time)
}
