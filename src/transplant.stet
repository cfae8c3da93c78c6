// Copies one flight program's data into another's heap, in a layout of that heap's own.
//
// The blocks and their sizes come from the allocator's books, and not from following the lists or
// reading a packet's count of samples. So it works whatever the donor's bytes hold.
import ./allocator { Block }
import ./flight
import ./heap { Heap, Twins, has_word, link_bytes, word_bytes }

// Whether memory has a twin for each of the donor's blocks, with the same contents, and no others.
pub spec fn is_copy(memory: Heap, donor: Heap, control: Block, twins: Twins) -> Bool {
  memory.mirrors(donor, twins) and every original, _ in twins {
    every at in 0..original.size { is_copied(memory, donor, control, twins, original, at) }
  }
}

// A link leads to the twin of its target, or is corrupted in both heaps. Every other word is the
// same. This goes by where the flight program keeps its links, and not by data_start, so that a
// slip there can't change the claim too.
spec fn is_copied(
  memory: Heap,
  donor: Heap,
  control: Block,
  twins: Twins,
  original: Block,
  at: Size,
) -> Bool {
  twin = twins.get(original) else return false
  if not flight.has_link_at(original == control, at - at % link_bytes) {
    return memory.word(twin, at) == donor.word(original, at)
  }

  if at % link_bytes != 0 or at + link_bytes > original.size { return true }
  target = donor.load_link(original, at) catch _ { return memory.has_broken_link(twin, at) }
  if target is some(block) {
    twins.has(block) and memory.has_link(twin, at, twins.get(block))
  } else {
    memory.has_link(twin, at, none)
  }
}

// Replaces all that's in memory. Returns the new block for each of the donor's.
pub fn copy_all(edit memory: Heap, donor: Heap, control: Block) -> Twins {
  proved require memory.bytes.size == donor.bytes.size
  claim never panics
  claim terminates
  claim memory.bytes.size == donor.bytes.size and is_copy(memory, donor, control, result)
  claim if donor.has_no_link_to(control) and result.get(control) is some(twin) {
    memory.has_no_link_to(twin)
  }

  twins = memory.mirror(donor)
  spec empty = memory
  for original, _ in twins {
    invariant memory.has_books_of(empty)
    invariant if donor.has_no_link_to(control) and twins.get(control) is some(twin) {
      memory.has_no_link_to(twin)
    }

    invariant every block, twin in twins {
      every at in 0..block.size {
        if _rest.has(block) {
          (memory.word(twin, at) else 0) == 0
        } else {
          is_copied(memory, donor, control, twins, block, at)
        }
      }
    }

    copy_block(edit memory, donor, control, twins, original)
  }

  twins
}

fn copy_block(edit memory: Heap, donor: Heap, control: Block, twins: Twins, original: Block) {
  spec is_unlinked = donor.has_no_link_to(control)
    and twins.has(control)
    and (old memory).has_no_link_to(twins[control])
  proved require memory.mirrors(donor, twins) and twins.has(original)
  proved require every at in 0..original.size { (memory.word(twins[original], at) else 0) == 0 }
  claim never panics
  claim terminates
  claim memory.has_only_changed(old memory, twins[original])
  claim every at in 0..original.size { is_copied(memory, donor, control, twins, original, at) }
  claim if is_unlinked { memory.has_no_link_to(twins[control]) }

  twin = twins[original]
  for word in 0..original.size / word_bytes {
    invariant memory.has_only_changed(old memory, twin)
    invariant every done in 0..word * word_bytes {
      is_copied(memory, donor, control, twins, original, done)
    }

    invariant every later in 0..original.size {
      later - later % link_bytes < word * word_bytes or (memory.word(twin, later) else 0) == 0
    }

    at = word * word_bytes
    if at >= data_start(original, control) {
      memory.store(twin, at, donor.load(original, at)) catch _ {
        panic("the word is in both blocks")
      }
    } else if at % link_bytes == 0 {
      // A corrupted link stays corrupted, since a new block's zeros can't be followed either.
      target = donor.load_link(original, at) catch _ { continue }
      memory.store_link(twin, at, target.map(block => twins[block])) catch _ {
        panic("the link is in both blocks")
      }
    }
  }
}

// A block has its links first, and then its data.
fn data_start(block: Block, control: Block) -> Size {
  if block == control { flight.heading_at } else { flight.delay_at }
}
