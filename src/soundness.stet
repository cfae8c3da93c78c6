// What it means for a computer's heap to hold its ideal probe, and why its lists always fit.
part of flight

// The block of each of the ideal probe's items.
spec data Places { sightings: List<Block> = [], turns: List<Block> = [], packets: List<Block> = [] }

spec fn Places.blocks(self, chain: Chain) -> [Block] {
  match chain {
    :sightings => @sightings
    :turns => @turns
    :packets => @packets
  }
}

spec fn Places.with_blocks(self, chain: Chain, blocks: [Block]) -> Places {
  match chain {
    :sightings => Places { ..self, sightings: blocks }
    :turns => Places { ..self, turns: blocks }
    :packets => Places { ..self, packets: blocks }
  }
}

// Whether the heap holds just what the ideal probe does, as it does until a live block is damaged.
pub spec fn Computer.is_sound(self) -> Bool {
  @is_linked() and every chain: Chain { is_paced(chain, @ideal.items(chain), 0) }
}

// The part of that which is also true in the middle of a cycle.
spec fn Computer.is_linked(self) -> Bool {
  @control.size == control_bytes
    and @heap.word(@control, 0) is not none
    and @heap.word(@control, heading_at) == @ideal.heading
    and @holds(:sightings)
    and @holds(:turns)
    and @holds(:packets)
}

spec fn Computer.holds(self, chain: Chain) -> Bool {
  holds_list(@heap, @control, chain, @places.blocks(chain), @ideal.items(chain))
}

spec fn holds_list(
  memory: Heap,
  control: Block,
  chain: Chain,
  blocks: [Block],
  items: [Item],
) -> Bool {
  opaque

  blocks.size == items.size
    and memory.has_link(control, chain.head_at, blocks.get(0))
    and (every i in 0..blocks.size {
      chain_of(items[i].reading) == chain
        and holds_item(memory, blocks[i], items[i])
        and memory.has_link(blocks[i], next_at, blocks.get(i + 1))
    })
    and (every i in 0..blocks.size {
      every j in 0..i { blocks[i] != blocks[j] }
    })
    and every class in 0..class_count {
      not is_pool_of(chain, class) or memory.room(class) + in_pool(blocks, class) >= chain.peak
    }
}

spec fn in_pool(blocks: [Block], class: Int) -> Int {
  blocks.count(block => class_of(block.size) == class)
}

spec fn holds_item(memory: Heap, block: Block, item: Item) -> Bool {
  block.size == size_of(item.reading)
    and memory.word(block, delay_at) == item.delay
    and holds_reading(memory, block, item.reading)
}

spec fn holds_reading(memory: Heap, block: Block, reading: Reading) -> Bool {
  every at in bearing_at..size_of(reading) {
    at % word_bytes != 0 or memory.word(block, at) == word_of(reading, at)
  }
}

spec fn word_of(reading: Reading, at: Int) -> u32 {
  match reading {
    :sighting(bearing) => bearing
    :turn(turn) => u32.wrap(if at == angle_at { turn.rate * turn.ticks } else { turn.rate })
    :packet(samples) => samples.get((at - samples_at).floor_div(word_bytes)) else u32(samples.size)
  }
}

spec fn size_of(reading: Reading) -> Int {
  match reading {
    :sighting(_) => sighting_bytes
    :turn(_) => turn_bytes
    :packet(samples) => samples_at + samples.size * word_bytes
  }
}

spec fn chain_of(reading: Reading) -> Chain {
  match reading {
    :sighting(_) => :sightings
    :turn(_) => :turns
    :packet(_) => :packets
  }
}

// No two lists share a pool, or have blocks of the same size.
spec fn is_pool_of(chain: Chain, class: Int) -> Bool { min(class, 2) == Int(chain) }

spec fn is_size_of(chain: Chain, size: Int) -> Bool {
  match chain {
    :sightings => size == sighting_bytes
    :turns => size == turn_bytes
    :packets => size > 32
  }
}

// Whether a list's words and its room are as they were in another heap.
spec fn has_list_of(memory: Heap, other: Heap, control: Block, chain: Chain) -> Bool {
  memory.word(control, chain.head_at) == other.word(control, chain.head_at)
    and memory.word(control, chain.head_at + 4) == other.word(control, chain.head_at + 4)
    and (every class in 0..class_count {
      not is_pool_of(chain, class) or memory.room(class) == other.room(class)
    })
    and every block: Block {
      every at: Int {
        not is_size_of(chain, block.size) or memory.word(block, at) == other.word(block, at)
      }
    }
}

proof fn list_is_kept(before: Computer, after: Heap, chain: Chain) {
  require before.holds(chain), has_list_of(after, before.heap, before.control, chain)
  claim holds_list(
    after,
    before.control,
    chain,
    before.places.blocks(chain),
    before.ideal.items(chain),
  )
}

proof fn other_lists_are_kept(before: Computer, after: Heap, changed: Chain) {
  require before.is_linked()
  require every chain: Chain {
    chain == changed or has_list_of(after, before.heap, before.control, chain)
  }

  claim every chain: Chain {
    chain == changed
      or holds_list(
        after,
        before.control,
        chain,
        before.places.blocks(chain),
        before.ideal.items(chain),
      )
  }

  if changed is not :sightings { list_is_kept(before, after, :sightings) }
  if changed is not :turns { list_is_kept(before, after, :turns) }
  if changed is not :packets { list_is_kept(before, after, :packets) }
}

// A list gains only so many items in a cycle, so one that's far down it must be nearly due. That
// keeps it within its peak, and leaves room for this many more.
spec fn is_paced(chain: Chain, items: [Item], spare: Int) -> Bool {
  every i in 0..items.size {
    items[i].delay >= 1 and i + spare + chain.per_cycle * (items[i].delay - 1) < chain.peak
  }
}

proof fn aging_makes_room(chain: Chain, items: [Item]) {
  require is_paced(chain, items, 0)
  claim is_paced(chain, ideal.aged(items), chain.per_cycle)

  if items.size > 0 { aging_makes_room(chain, items[..items.size - 1]) }
}

proof fn pace_limits_size(chain: Chain, items: [Item], spare: Int) {
  require is_paced(chain, items, spare), spare <= chain.per_cycle
  claim items.size + spare <= chain.peak

  if items.size > 0 { prove items[items.size - 1].delay >= 1 }
}

// The most of the watchdog's steps that some items of a list can take.
spec fn most_steps(chain: Chain, items: Int) -> Int {
  if chain is :turns { items * (1 + max_turn_ticks) } else { items }
}

spec fn Computer.is_ready(self, chain: Chain, watchdog: Watchdog) -> Bool {
  @is_linked()
    and most_steps(chain, @ideal.items(chain).size) <= watchdog.steps_left <= watchdog_steps
}

spec fn samples_of(item: Item?) -> [u32] {
  if item?.reading is some(:packet(samples)) { samples } else { [] }
}

spec fn holds_samples(memory: Heap, block: Block, samples: [u32]) -> Bool {
  memory.word(block, sample_count_at) is some(count)
    and count == samples.size
    and every i in 0..samples.size {
      memory.word(block, samples_at + i * word_bytes) == samples[i]
    }
}

spec fn Computer.is_at(self, chain: Chain, cursor: Cursor) -> Bool {
  @is_linked() and is_in(cursor, @control, chain, @places.blocks(chain))
}

spec fn is_in(cursor: Cursor, control: Block, chain: Chain, blocks: [Block]) -> Bool {
  cursor.index <= blocks.size
    and cursor.next == blocks.get(cursor.index)
    and if cursor.index == 0 {
      cursor.holder == control and cursor.link_at == chain.head_at
    } else {
      cursor.holder == blocks[cursor.index - 1] and cursor.link_at == next_at
    }
}

proof fn cursor_has_item(computer: Computer, chain: Chain, cursor: Cursor) {
  require computer.is_at(chain, cursor)

  spec blocks = computer.places.blocks(chain)
  spec items = computer.ideal.items(chain)
  claim blocks.size == items.size
  claim computer.heap.has_link(cursor.holder, cursor.link_at, cursor.next)
  claim cursor.index == 0 or is_size_of(chain, cursor.holder.size)
  claim if cursor.next is some(block) {
    is_size_of(chain, block.size)
      and block != cursor.holder
      and chain_of(items[cursor.index].reading) == chain
      and holds_item(computer.heap, block, items[cursor.index])
      and computer.heap.has_link(block, next_at, blocks.get(cursor.index + 1))
  }

  claim if blocks.get(cursor.index + 1) is some(block) { computer.heap.word(block, 0) is not none }

  prove computer.holds(chain)
  unfold holds_list(computer.heap, computer.control, chain, blocks, items)
}

spec fn less<T: Exact>(items: [T], index: Int) -> [T] {
  if 0 <= index < items.size { items.without(index) } else { items }
}

spec fn delayed(items: [Item], index: Int, delay: u32) -> [Item] {
  item = items.get(index) else return items
  items.with_item_at(index, Item { ..item, delay })
}

proof fn unlinking_keeps_list(
  before: Heap,
  after: Heap,
  control: Block,
  chain: Chain,
  blocks: [Block],
  items: [Item],
  cursor: Cursor,
) {
  require holds_list(before, control, chain, blocks, items), control.size == control_bytes
  require is_in(cursor, control, chain, blocks), cursor.index < blocks.size

  spec freed = blocks[cursor.index]

  require after.has_link(cursor.holder, cursor.link_at, blocks.get(cursor.index + 1))
  require every class in 0..class_count {
    after.room(class) == before.room(class) + Int(class == class_of(freed.size))
  }

  require every block: Block {
    every at: Int {
      block == freed
        or (block == cursor.holder and cursor.link_at <= at < cursor.link_at + heap.link_bytes)
        or after.word(block, at) == before.word(block, at)
    }
  }

  claim holds_list(after, control, chain, less(blocks, cursor.index), less(items, cursor.index))

  unfold holds_list(before, control, chain, blocks, items)
  unfold holds_list(after, control, chain, less(blocks, cursor.index), less(items, cursor.index))
}

proof fn postponing_keeps_list(
  before: Heap,
  after: Heap,
  control: Block,
  chain: Chain,
  blocks: [Block],
  items: [Item],
  index: Int,
  delay: u32,
) {
  require holds_list(before, control, chain, blocks, items), control.size == control_bytes
  require 0 <= index < blocks.size, after.has_room_of(before)
  require every block: Block {
    every at: Int {
      after.word(block, at)
        == if block == blocks[index] and at == delay_at { delay } else { before.word(block, at) }
    }
  }

  claim holds_list(after, control, chain, blocks, delayed(items, index, delay))

  unfold holds_list(before, control, chain, blocks, items)
  unfold holds_list(after, control, chain, blocks, delayed(items, index, delay))
}

// Whether an item can be recorded, in a cycle that may still add this many to its list.
spec fn Computer.can_add(self, item: Item, spare: Int) -> Bool {
  chain = chain_of(item.reading)
  @is_linked()
    and 1 <= spare <= chain.per_cycle
    and is_paced(chain, @ideal.items(chain), spare)
    and 1 <= item.delay
    and chain.per_cycle * item.delay <= chain.peak
}

spec fn Computer.has_added(self, before: Computer, item: Item, spare: Int) -> Bool {
  chain = chain_of(item.reading)
  @is_linked()
    and @ideal == before.ideal.with_items(chain, [item] + before.ideal.items(chain))
    and is_paced(chain, @ideal.items(chain), spare - 1)
}

proof fn list_has_room(computer: Computer, item: Item, spare: Int) {
  require computer.can_add(item, spare)

  spec chain = chain_of(item.reading)
  spec blocks = computer.places.blocks(chain)
  claim every class in 0..class_count {
    not is_pool_of(chain, class) or computer.heap.room(class) > 0
  }

  claim computer.heap.has_link(computer.control, chain.head_at, blocks.get(0))
  claim if blocks.get(0) is some(block) { computer.heap.word(block, 0) is not none }

  prove computer.holds(chain)
  unfold holds_list(computer.heap, computer.control, chain, blocks, computer.ideal.items(chain))
  pace_limits_size(chain, computer.ideal.items(chain), spare)
}

// Whether an item's block has been put at the front of its list, with all but its reading.
spec fn Computer.has_pushed(self, before: Computer, block: Block, item: Item) -> Bool {
  chain = chain_of(item.reading)
  @control == before.control
    and @ideal == before.ideal.with_items(chain, [item] + before.ideal.items(chain))
    and @places == before.places.with_blocks(chain, [block] + before.places.blocks(chain))
    and is_pushed(before.heap, @heap, @control, before.places.blocks(chain).get(0), block, item)
}

spec fn is_pushed(
  before: Heap,
  after: Heap,
  control: Block,
  next: Block?,
  block: Block,
  item: Item,
) -> Bool {
  head_at = chain_of(item.reading).head_at
  block.size == size_of(item.reading)
    and before.word(block, 0) is none
    and (every at: Int {
      not heap.has_word(block, at) or after.word(block, at) is not none
    })
    and after.has_link(control, head_at, block)
    and after.has_link(block, next_at, next)
    and after.word(block, delay_at) == item.delay
    and (every class in 0..class_count {
      after.room(class) == before.room(class) - Int(class == class_of(block.size))
    })
    and every other: Block {
      every at: Int {
        other == block
          or (other == control and head_at <= at < head_at + heap.link_bytes)
          or after.word(other, at) == before.word(other, at)
      }
    }
}

proof fn pushing_keeps_list(
  before: Heap,
  after: Heap,
  control: Block,
  blocks: [Block],
  items: [Item],
  block: Block,
  item: Item,
) {
  spec chain = chain_of(item.reading)

  require holds_list(before, control, chain, blocks, items), control.size == control_bytes
  require is_pushed(before, after, control, blocks.get(0), block, item)
  require holds_reading(after, block, item.reading)

  claim holds_list(after, control, chain, [block] + blocks, [item] + items)

  unfold holds_list(before, control, chain, blocks, items)
  unfold holds_list(after, control, chain, [block] + blocks, [item] + items)
}

proof fn filling_adds_item(
  before: Computer,
  after: Computer,
  block: Block,
  item: Item,
  spare: Int,
) {
  require before.can_add(item, spare), after.has_pushed(before, block, item)
  require holds_reading(after.heap, block, item.reading)
  claim after.has_added(before, item, spare)

  chain = chain_of(item.reading)
  other_lists_are_kept(before, after.heap, chain)
  pushing_keeps_list(
    before.heap,
    after.heap,
    before.control,
    before.places.blocks(chain),
    before.ideal.items(chain),
    block,
    item,
  )
}
