import random
import ./allocator { Allocator }

test "the slots are those that the allocator hands out, in the order of their addresses" {
  slack = each(1, 3)
  pools = Pools.new(slack)
  var allocator = Allocator.new(flight.slot_counts(slack), random.new(1)), slots = List<Slot>()
  for class in 0..class_count {
    while allocator.allocate(slot_bytes(class)) is some(block) {
      slot = pools.slot_at(class, block.offset)
      last_byte = Int(block.offset) + block.size - 1
      expect pools.class_at(block.offset) == class and pools.class_at(last_byte) == class
      expect pools.slot_at(class, last_byte) == slot and pools.class_of(slot) == class
      expect pools.offset_of(class, slot) == block.offset
      slots.push(slot)
    }
  }

  expect slots.sorted() == List.filled_by(pools.slot_count(), slot => u32(slot))
  expect pools.heap_bytes == allocator.extent()
}
