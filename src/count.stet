// Counts the notes in a tune, and ranks them, which puts them in line for their words.

part proofs/count

import parallel
import sorted/numbers
import ./note { Note, is_order, note_cells, note_columns, note_orders }

pub data Tally { note: Note, count: Size }

// No more notes than this can have a `sort_key`. They would fill 400 terabytes.
pub const max_tune_size = (1 << 47) - 1

// Clearing a table and reading it back takes about as long as sorting this many notes.
const notes_worth_a_table = 1 << 12

// A long tune is counted in parts, on all cores. Each part has a table of its own.
const notes_worth_a_part = 1 << 18
const most_parts = 12

// Whether there's one tally for each of the tune's notes, which says how often it occurs.
pub spec fn are_tallies(tallies: [Tally], tune: [Note]) -> Bool {
  tallies.all_distinct(tally => tally.note)
    and (every tally in tallies { tally.count > 0 and tally.count == tune.count_of(tally.note) })
    and every note in tune {
      any tally in tallies { tally.note == note }
    }
}

// The commonest note is first. Notes with equal counts are in their `order`.
pub spec fn is_ranked(tallies: [Tally]) -> Bool {
  every i in 0..tallies.size {
    every j in 0..i {
      tallies[j].count > tallies[i].count
        or (tallies[j].count == tallies[i].count
          and tallies[j].note.order() < tallies[i].note.order())
    }
  }
}

// Ranks counts that a caller gave. They can be too large for the `sort_key` that `rank_notes` uses,
// so this compares pairs. Both claim `is_ranked`, which holds them to the same order.
pub fn rank_counts(counts: Map<Note, Size>) -> List<Tally> {
  claim is_ranked(result)

  var entries = counts.entry_list()
  entries.sort_by(entry => (-entry.value, entry.key.order()))
  entries.map(entry => Tally { note: entry.key, count: entry.value })
}

// Counts a tune's notes, and ranks them as `rank_counts` does, but faster.
pub fn rank_notes(tune: [Note]) -> List<Tally> {
  require tune.size <= max_tune_size
  claim never panics
  claim are_tallies(result, tune) and is_ranked(result)

  var keys = if tune.size < notes_worth_a_table {
    count_by_sorting(tune)
  } else {
    count_in_parts(tune, (tune.size / notes_worth_a_part).clamp(1, most_parts))
  }

  numbers.sort_ints(edit keys)
  prove are_keys(keys, tune)
  prove every i in 0..keys.size {
    every j in 0..i { keys[j] < keys[i] }
  }

  prove every key in keys { key < 0 and is_order(key.floor_mod(note_orders)) }
  tallies = keys.map(key => tally_of(key))
  proof keys_give_tallies(keys, tallies, tune)
  tallies
}

// A tally as one number to sort by, which is lower for a note that ranks earlier.
inline fn sort_key(order: Int, count: Int) -> Int { order - count * note_orders }

inline fn tally_of(key: Int) -> Tally {
  require key < 0 and is_order(key.floor_mod(note_orders))
  claim key == result.note.order() - result.count * note_orders

  Tally { note: Note.of_order(key.floor_mod(note_orders)), count: -key.floor_div(note_orders) }
}

fn count_by_sorting(tune: [Note]) -> List<Int> {
  claim are_keys(result, tune)

  var orders = tune.map(note => u32(note.order()))
  spec unsorted = orders
  numbers.sort_u32s(edit orders)
  prove every i in 0..orders.size {
    every j in 0..i { orders[j] <= orders[i] }
  }

  // Each note overwrites the key of the one before it if they're the same, which takes no branch.
  var keys = List.filled(orders.size, 0), found = 0, count = 0, previous = -1
  for _done, order in orders {
    invariant keys.size == orders.size and 0 <= found <= _done and 0 <= count <= _done
    invariant if _done == 0 {
      previous == -1
    } else {
      previous == orders[_done - 1]
        and found > 0
        and count == orders[.._done].count_of(orders[_done - 1])
        and keys[found - 1] == previous - count * note_orders
    }

    invariant are_keys_of_orders(keys[..found], orders[.._done])

    is_new = order != previous
    found += Int(is_new)
    count = count * Int(not is_new) + 1
    prove count == orders[.._done + 1].count_of(order)
    spec before = keys[..found - Int(is_new)]
    keys[found - 1] = sort_key(order, count)
    proof one_more_order(before, keys[..found], orders[.._done], order)
    prove orders[.._done + 1] == orders[.._done] + [order]
    previous = order
  }

  keys.truncate(found)
  proof orders_stand_for_notes(keys, orders, tune)
  keys
}

fn count_in_parts(tune: [Note], parts: Size) -> List<Int> {
  require 0 < parts <= most_parts, tune.size <= max_tune_size
  claim never panics
  claim are_keys(result, tune)

  part_tallies = parallel.filled_by(parts, part => {
    count_by_table(tune[tune.size * part / parts..tune.size * (part + 1) / parts])
  })

  var counts = Map<Note, Int>()
  for _part, tallies in part_tallies {
    invariant are_counts(counts, tune[..part_start(tune.size, _part, parts)])

    spec start = part_start(tune.size, _part, parts)
    spec end = part_start(tune.size, _part + 1, parts)
    prove start <= end and are_tallies(tallies, tune[start..end])
    add_tallies(edit counts, tallies, proof_only(tune[..start]), proof_only(tune[start..end]))
    prove tune[..end] == tune[..start] + tune[start..end]
  }

  prove are_counts(counts, tune)
  counts.map((note, count) => sort_key(note.order(), count))
}

fn add_tallies(
  edit counts: Map<Note, Int>,
  tallies: [Tally],
  counted: ProofOnly<List<Note>>,
  part: ProofOnly<List<Note>>,
) {
  proved require are_counts(counts, counted) and are_tallies(tallies, part)
  claim are_counts(counts, counted + part)

  for _done, tally in tallies {
    invariant every note: Note {
      counts.get(note)
        == if any earlier in tallies[.._done] { earlier.note == note } {
          counted.count_of(note) + part.count_of(note)
        } else {
          (old counts).get(note)
        }
    }

    counts.get_or_insert(tally.note, 0) += tally.count
  }
}

simd fn count_by_table(tune: [Note]) -> List<Tally> {
  claim are_tallies(result, tune)

  var counts = List.filled(note_cells, 0)
  whole = tune.size - tune.size % 4
  for at in 0..whole by 4 {
    tune.prefetch(at + 512)
    for k in 0..4 {
      invariant are_cell_counts(counts, tune[..at + k])

      proof one_more_note(counts, tune, at + k)
      counts[tune[at + k].cell()] += 1
    }
  }

  for _done, note in tune[whole..] {
    invariant are_cell_counts(counts, tune[..whole + _done])

    counts[note.cell()] += 1
  }

  var tallies = List<Tally>()
  for cell, count in counts {
    invariant every tally in tallies {
      tally.note.cell() < cell and tally.count > 0 and tally.count == tune.count_of(tally.note)
    }

    invariant every note in tune {
      note.cell() >= cell or any tally in tallies { tally.note == note }
    }

    if count > 0 { tallies.push(Tally { note: Note.of_cell(cell), count }) }
  }

  tallies
}
