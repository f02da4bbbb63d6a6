// A list of start times that always knows its earliest, however they change.

// The nodes form a binary tree, in which those at 2i + 1 and 2i + 2 are below the one at i. So a
// change only affects the nodes above it.
pub type StartTimes { pub readonly nodes: List<Node> = [] }
  claim every at in 0..@nodes.size { @nodes[at].earliest == earliest_from(@nodes, at) }

// `earliest` covers this node and all below it.
pub data Node { start: Moment, earliest: Moment }

pub fn StartTimes.new() -> StartTimes { StartTimes {} }

pub fn StartTimes.are_all_after(self, now: Moment) -> Bool {
  claim result == every node in @nodes { now < node.start }

  root = @nodes.first() else return true
  proof some_start_is_earliest(self, 0)
  prove every at in 0..@nodes.size { root.earliest <= @nodes[at].start } by {
    root_is_earliest(self, at)
  }

  now < root.earliest
}

pub fn StartTimes.push(edit self, start: Moment) {
  claim @nodes.size == old @nodes.size + 1 and @nodes[@nodes.size - 1].start == start
  claim every at, node in old @nodes { @nodes[at].start == node.start }

  @nodes.push(Node { start, earliest: start })
  if @nodes.size > 1 { mend(edit @nodes, parent_of(@nodes.size - 1)) }
}

pub fn StartTimes.set(edit self, at: Int, start: Moment) {
  proved require 0 <= at < @nodes.size
  claim @nodes.size == old @nodes.size
  claim every i, node in @nodes {
    node.start == if i == at { start } else { (old @nodes)[i].start }
  }

  @nodes[at].start = start
  mend(edit @nodes, at)
}

// Moves the last start time into the gap, as a Map does with its entries.
pub fn StartTimes.swap_remove(edit self, at: Int) {
  proved require 0 <= at < @nodes.size
  claim @nodes.size == old @nodes.size - 1
  claim every i, node in @nodes {
    node.start == (old @nodes)[if i == at { @nodes.size } else { i }].start
  }

  last = @nodes.size - 1
  @set(at, @nodes[last].start)
  @nodes.truncate(last)
  if last > 0 { mend(edit @nodes, parent_of(last)) }
}

// Brings one node's `earliest` up to date, and then those above it.
fn mend(edit nodes: List<Node>, stale: Int) {
  proved require 0 <= stale < nodes.size and is_right_except(nodes, stale)
  claim nodes.size == old nodes.size
  claim every at, node in nodes {
    node.start == (old nodes)[at].start and node.earliest == earliest_from(nodes, at)
  }

  var at = stale
  loop {
    invariant 0 <= at < nodes.size and nodes.size == old nodes.size and is_right_except(nodes, at)
    decreases at

    earliest = earliest_from(nodes, at)
    if replace(edit nodes[at].earliest, earliest) == earliest or at == 0 { return }
    at = parent_of(at)
  }
}

fn parent_of(at: Size) -> Int { (at - 1) / 2 }

fn earliest_from(nodes: [Node], at: Int) -> Moment {
  require 0 <= at < nodes.size

  var earliest = nodes[at].start
  if nodes.get(2 * at + 1) is some(left) { earliest = min(earliest, left.earliest) }
  if nodes.get(2 * at + 2) is some(right) { earliest = min(earliest, right.earliest) }
  earliest
}

spec fn is_right_except(nodes: [Node], stale: Int) -> Bool {
  every at, node in nodes { at == stale or node.earliest == earliest_from(nodes, at) }
}

proof fn root_is_earliest(times: StartTimes, at: Int) {
  require 0 <= at < times.nodes.size
  claim times.nodes[0].earliest <= times.nodes[at].earliest
  decreases at

  if at > 0 { root_is_earliest(times, parent_of(at)) }
}

proof fn some_start_is_earliest(times: StartTimes, at: Int) {
  require 0 <= at < times.nodes.size
  claim any node in times.nodes { node.start == times.nodes[at].earliest }
  decreases times.nodes.size - at

  if 2 * at + 1 < times.nodes.size { some_start_is_earliest(times, 2 * at + 1) }
  if 2 * at + 2 < times.nodes.size { some_start_is_earliest(times, 2 * at + 2) }
}
