// Why a player that follows a safe plan never writes over a sample that's waiting to be read.
part of player

// The queue's samples go through the block, and not from an oscillator to a mixer in a register.
pub spec fn Layout.is_in_block(self, queue: Queue) -> Bool { @is_fired.get(queue.from) == true }

spec fn level(queue: Queue, passed: [Size]) -> Int { queue.initial + growth(queue, passed) }

spec fn is_live(queue: Queue, passed: [Size], node: Int) -> Bool {
  level(queue, passed) > 0 or node == queue.from or node == queue.to
}

// What `plan.is_safe` says of one firing, for the queues that are in the block.
spec fn Layout.allows(self, passed: [Size], node: Int) -> Bool {
  opaque
  @slots.size == @graph.queues.size
    and @is_fired.get(node) == true
    and every a, queue in @graph.queues {
      if @is_in_block(queue) {
        reads(queue, node) <= level(queue, passed) <= @slots[a].size - writes(queue, node)
          and every b, other in @graph.queues {
            if a != b
                and @is_in_block(other)
                and is_live(queue, passed, node)
                and is_live(other, passed, node) {
              packing.are_apart(@slots[a], @slots[b])
            }
          }
      }
    }
}

spec fn Layout.is_safe(self, nodes: [Size]) -> Bool {
  every at, node in nodes { @allows(nodes[..at], node) }
}

spec fn Layout.is_on(self, cursor: Cursor, index: Size, number: Int) -> Bool {
  @slots.get(index) is some(slot) and cursor.is_at(slot.offset, slot.size, number)
}

// The part reads and writes the node's queues at their rates, and has done so `fired` times.
spec fn Layout.places(self, part: Part, index: Int, fired: Int) -> Bool {
  (unit, queues) = (part.unit, @graph.queues)
  @graph.nodes.get(index) is some(node)
    and (not part.has_rows or part.suits_rows())
    and (part.sources == node.inputs
      or (node.kind is :mixer
        and node.inputs.size == 2
        and part.sources.size == 1
        and node.inputs.has(part.sources[0])
        and every input in node.inputs {
          input == part.sources[0] or not @is_in_block(queues[input])
        }))
    and unit.inputs.size == part.sources.size
    and unit.outputs.size == node.outputs.size
    and every port, input in part.sources {
      queues.get(input) is some(queue)
        and unit.takes(port) == queue.consumed
        and @is_on(unit.inputs[port], input, fired * queue.consumed)
    }
    and every port, output in node.outputs {
      queues.get(output) is some(queue)
        and unit.gives(port) == queue.produced
        and @is_on(unit.outputs[port], output, queue.initial + fired * queue.produced)
    }
}

spec fn Layout.has_parts(self, parts: [Part], passed: [Size]) -> Bool {
  parts.size == @graph.nodes.size
    and every node, part in parts { @places(part, node, times_fired(passed, node)) }
}

spec fn are_loaded(writers: [Cursor], graph: Graph, slots: [Slot]) -> Bool {
  every index, writer in writers {
    slots.get(index) is some(slot)
      and graph.queues.get(index) is some(queue)
      and writer.is_at(slot.offset, slot.size, queue.initial)
  }
}

spec fn are_wired_alike(parts: [Part], earlier: [Part]) -> Bool {
  parts.size == earlier.size and every node, part in parts {
    part.unit.is_wired_as(earlier[node].unit)
      and identical(part, Part { ..earlier[node], unit: part.unit })
  }
}

// An oscillator has no inputs, so leaving out its firings changes no queue but its own.
proof fn kept_is_safe(layout: Layout, nodes: [Size]) {
  require plan.is_safe(layout.graph, nodes, layout.slots),
    layout.is_fired.size == layout.graph.nodes.size
  require every node, is_fired in layout.is_fired { is_fired or feeds_mixer(layout.graph, node) }
  claim layout.is_safe(kept(nodes, layout.is_fired))

  kept_start_is_safe(layout, nodes, nodes.size)
}

proof fn kept_start_is_safe(layout: Layout, nodes: [Size], count: Int) {
  require plan.is_safe(layout.graph, nodes, layout.slots), 0 <= count <= nodes.size
  require every queue in layout.graph.queues { layout.is_fired.get(queue.to) == true }
  claim layout.is_safe(kept(nodes[..count], layout.is_fired))

  if count > 0 {
    spec at = count - 1
    spec passed = kept(nodes[..at], layout.is_fired)
    kept_start_is_safe(layout, nodes, at)
    if layout.is_fired.get(nodes[at]) == true {
      prove every queue in layout.graph.queues {
        if layout.is_in_block(queue) {
          growth(queue, passed) == growth(queue, nodes[..at])
            and is_live(queue, passed, nodes[at]) == plan.is_live(queue, nodes, at)
        }
      }

      prove layout.allows(passed, nodes[at])
    }
  }
}

proof fn burst_moves_cursors(
  layout: Layout,
  passed: [Size],
  burst: Burst,
  earlier: [Part],
  parts: [Part],
  before: [F32],
  after: [F32],
) {
  require layout.has_parts(earlier, passed), burst.node < earlier.size, parts.size == earlier.size

  spec unit = parts[burst.node].unit

  require identical(parts, earlier.with_item_at(burst.node, Part { ..earlier[burst.node], unit }))
  require unit.has_fired(earlier[burst.node].unit, burst.count, before, after)

  spec added = repeated([burst.node], burst.count)
  claim layout.has_parts(parts, passed + added)

  unrolling.times_fired_of_repeated([burst.node], burst.count)
  prove layout.places(parts[burst.node], burst.node, times_fired(passed, burst.node) + burst.count)
}

// A burst is safe if its first and last firings are.
proof fn burst_is_allowed(layout: Layout, passed: [Size], planned: [Size], burst: Burst) {
  require layout.is_safe(planned),
    (passed + repeated([burst.node], burst.count)).is_prefix_of(planned)
  claim layout.allows(passed, burst.node)
  claim layout.allows(passed + repeated([burst.node], burst.count - 1), burst.node)

  spec most = passed + repeated([burst.node], burst.count - 1)
  unrolling.repeated_in_turn([burst.node], 1, burst.count - 1)
  prove planned[..most.size] == most and planned[most.size] == burst.node
}

// The first of a queue's samples that a burst has to leave alone. A node may reuse the room of
// those that it has read from a queue of its own.
spec fn first_kept(queue: Queue, passed: [Size], burst: Burst) -> Int {
  (
    times_fired(passed, queue.to)
      + if queue.from == burst.node and queue.to == burst.node { burst.count } else { 0 }
  ) * queue.consumed
}

spec fn written_after(queue: Queue, passed: [Size]) -> Int {
  queue.initial + times_fired(passed, queue.from) * queue.produced
}

spec fn Layout.address(self, index: Int, number: Int) -> Int {
  slot = @slots.get(index) else return 0
  ring.address_in(slot.offset, slot.size, number)
}

// Where a burst writes a sample, there's none that's waiting, in that queue or in any other.
proof fn write_misses(
  layout: Layout,
  passed: [Size],
  burst: Burst,
  index: Size,
  waiting: Int,
  output: Size,
  new: Int,
) {
  spec most = passed + repeated([burst.node], burst.count - 1)

  require layout.allows(passed, burst.node), layout.allows(most, burst.node)
  require index < layout.graph.queues.size, output < layout.graph.queues.size

  spec queue = layout.graph.queues[index]
  spec filled = layout.graph.queues[output]

  require layout.is_in_block(queue),
    first_kept(queue, passed, burst) <= waiting < written_after(queue, passed)
  require filled.from == burst.node,
    0 <= new - written_after(filled, passed) < burst.count * filled.produced

  claim layout.address(index, waiting) != layout.address(output, new)

  unrolling.growth_by_counts(queue, passed)
  prove layout.slots.size == layout.graph.queues.size
    and waiting >= 0
    and new >= 0
    and level(queue, passed) > 0
  if index == output {
    unrolling.growth_of_repeated(queue, [burst.node], burst.count - 1)

    // The queue never overflows, so its writer can't lap its reader.
    ring.addresses_differ(layout.slots[index].offset, layout.slots[index].size, waiting, new)
  }
}

proof fn burst_keeps_samples(
  layout: Layout,
  passed: [Size],
  planned: [Size],
  burst: Burst,
  part: Part,
  unit: Unit,
  before: [F32],
  after: [F32],
) {
  spec added = repeated([burst.node], burst.count)

  require layout.is_safe(planned), (passed + added).is_prefix_of(planned)
  require layout.places(part, burst.node, times_fired(passed, burst.node))
  require unit.has_fired(part.unit, burst.count, before, after)

  claim every index, queue in layout.graph.queues {
    if layout.is_in_block(queue) {
      every number in first_kept(queue, passed, burst)..written_after(queue, passed) {
        identical(
          after.get(layout.address(index, number)),
          before.get(layout.address(index, number)),
        )
      }
    }
  } by {
    burst_is_allowed(layout, passed, planned, burst)
    prove every number in first_kept(queue, passed, burst)..written_after(queue, passed) {
      identical(after.get(layout.address(index, number)), before.get(layout.address(index, number)))
    } by {
      prove every port, output in layout.graph.nodes[burst.node].outputs {
        every new in part.unit.outputs[port].passed()..unit.outputs[port].passed() {
          part.unit.outputs[port].address(new) != layout.address(index, number)
        }
      } by {
        write_misses(layout, passed, burst, index, number, output, new)
      }
    }
  }

  claim every queue in layout.graph.queues {
    if layout.is_in_block(queue) and queue.from != queue.to {
      times_fired(passed + added, queue.to) * queue.consumed <= written_after(queue, passed)
    }
  } by {
    burst_is_allowed(layout, passed, planned, burst)
    unrolling.times_fired_of_repeated([burst.node], burst.count)
    unrolling.growth_of_repeated(queue, [burst.node], burst.count - 1)
    unrolling.growth_by_counts(queue, passed)
  }

  claim every node: Size {
    times_fired(added, node) == if node == burst.node { burst.count } else { 0 }
  } by {
    unrolling.times_fired_of_repeated([burst.node], burst.count)
  }

  claim layout.slots.size == layout.graph.queues.size by {
    burst_is_allowed(layout, passed, planned, burst)
  }
}
