// Counts the notes in a tune, and ranks them.

import parallel
import sorted/numbers
import ./note { Note, note_orders, note_slots }

pub data Tally { note: Note, count: Size }

// Clearing a table and reading it back takes about as long as sorting this many notes.
const notes_worth_a_table = 1 << 12

// A long tune is counted in parts, on all cores. Each part has a table of its own.
const notes_worth_a_part = 1 << 18
const most_parts = 12

// Returns the commonest note first. Notes with equal counts are in their `order`.
pub fn rank_notes(tune: [Note]) -> List<Tally> {
  var ranks = if tune.size < notes_worth_a_table {
    count_by_sorting(tune)
  } else {
    count_in_parts(tune, (tune.size / notes_worth_a_part).clamp(1, most_parts))
  }

  numbers.sort_ints(edit ranks)
  ranks.map(rank => tally_of(rank))
}

// A tally as one number, which is lower for a note that ranks earlier.
inline fn rank_of(order: Int, count: Int) -> Int { order - count * note_orders }

inline fn tally_of(rank: Int) -> Tally {
  Tally { note: Note.of_order(rank.floor_mod(note_orders)), count: -rank.floor_div(note_orders) }
}

fn count_by_sorting(tune: [Note]) -> List<Int> {
  var orders = tune.map(note => u32(note.order()))
  numbers.sort_u32s(edit orders)

  // Each note overwrites the rank of the one before it if they're the same, which takes no branch.
  var ranks = List.filled(orders.size, 0), found = 0, count = 0, previous = -1
  for order in orders {
    is_new = order != previous
    found += Int(is_new)
    count = count * Int(not is_new) + 1
    ranks[found - 1] = rank_of(order, count)
    previous = order
  }

  ranks.truncate(found)
  ranks
}

fn count_in_parts(tune: [Note], parts: Size) -> List<Int> {
  require parts > 0

  part_tallies = parallel.filled_by(parts, part => {
    count_by_table(tune[tune.size * part / parts..tune.size * (part + 1) / parts])
  })

  var counts = Map<Note, Int>()
  for tallies in part_tallies {
    for tally in tallies { counts.get_or_insert(tally.note, 0) += tally.count }
  }

  counts.map((note, count) => rank_of(note.order(), count))
}

simd fn count_by_table(tune: [Note]) -> List<Tally> {
  var counts = List.filled(note_slots, 0)
  whole = tune.size - tune.size % 4
  for at in 0..whole by 4 {
    tune.prefetch(at + 512)
    for k in 0..4 { counts[tune[at + k].slot()] += 1 }
  }

  for note in tune[whole..] { counts[note.slot()] += 1 }

  var tallies = List<Tally>()
  for slot, count in counts {
    if count > 0 { tallies.push(Tally { note: Note.of_slot(slot), count }) }
  }

  tallies
}
