// Copies one flight program's data into another's heap, in a layout of that heap's own.
//
// The blocks and their sizes come from the allocator's books, and not from following the lists or
// reading a packet's count of samples. So it works whatever the donor's bytes hold.
import ./allocator { Block }
import ./flight
import ./heap { Heap, Twins, link_bytes, word_bytes }

// Replaces all that's in memory. Returns the new block for each of the donor's.
pub fn copy_all(edit memory: Heap, donor: Heap, control: Block) -> Twins {
  proved require memory.bytes.size == donor.bytes.size

  twins = memory.mirror(donor)
  for original, twin in twins {
    data_at = data_start(original, control)
    for at in 0..original.size - word_bytes + 1 by word_bytes {
      if at >= data_at {
        memory.store(twin, at, donor.load(original, at)) catch _ {
          panic("the word is in both blocks")
        }
      } else if at % link_bytes == 0 {
        copy_link(edit memory, donor, twins, original, at)
      }
    }
  }

  twins
}

// A block has its links first, and then its data.
fn data_start(block: Block, control: Block) -> Size {
  if block == control { flight.heading_at } else { flight.delay_at }
}

fn copy_link(edit memory: Heap, donor: Heap, twins: Twins, original: Block, at: Size) {
  // A corrupted link stays corrupted, since a new block's zeros can't be followed either.
  target = donor.load_link(original, at) catch _ { return }
  memory.store_link(twins[original], at, target.map(block => twins[block])) catch _ {
    panic("the link is in both blocks")
  }
}
