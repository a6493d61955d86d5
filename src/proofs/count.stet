// Lemmas for counting notes, and the terms that only its helpers use.

part of count

// What `rank_of` gives for this note of the tune.
spec fn rank_in(tune: [Note], note: Note) -> Int {
  note.order() - tune.count_of(note) * note_orders
}

// Whether there's one rank for each of the tune's notes, in any order.
spec fn are_ranks(ranks: [Int], tune: [Note]) -> Bool {
  ranks.all_distinct(rank => rank)
    and (every rank in ranks {
      any note in tune { rank == rank_in(tune, note) }
    })
    and every note in tune { ranks.has(rank_in(tune, note)) }
}

proof fn ranks_give_tallies(ranks: [Int], tallies: [Tally], tune: [Note]) {
  require are_ranks(ranks, tune), tallies.size == ranks.size
  require every i in 0..ranks.size {
    every j in 0..i { ranks[j] < ranks[i] }
  }

  require every i, tally in tallies { ranks[i] == tally.note.order() - tally.count * note_orders }
  claim are_tallies(tallies, tune)
  claim is_ranked(tallies)
}

// The same as `are_ranks`, for notes that are given by their orders, and with the ranks in that
// order.
spec fn are_ranks_of_orders(ranks: [Int], orders: [u32]) -> Bool {
  (every i in 0..ranks.size {
    every j in 0..i {
      ranks[j].floor_mod(note_orders) < ranks[i].floor_mod(note_orders)
    }
  })
    and (every rank in ranks {
      any order in orders { rank == order - orders.count_of(order) * note_orders }
    })
    and every order in orders {
      order < note_orders and ranks.has(order - orders.count_of(order) * note_orders)
    }
}

proof fn one_more_order(before: [Int], after: [Int], orders: [u32], next: u32) {
  require are_ranks_of_orders(before, orders),
    next < note_orders,
    every order in orders { order <= next }

  spec rank = next - (orders.count_of(next) + 1) * note_orders

  require if orders.has(next) {
    before.size > 0
      and before[before.size - 1] == rank + note_orders
      and after == before[..before.size - 1] + [rank]
  } else {
    after == before + [rank]
  }

  claim are_ranks_of_orders(after, orders + [next])

  spec more = orders + [next]
  prove rank.floor_mod(note_orders) == next and rank == next - more.count_of(next) * note_orders
}

proof fn orders_stand_for_notes(ranks: [Int], orders: [u32], tune: [Note]) {
  require are_ranks_of_orders(ranks, orders),
    is_permutation(orders, tune.map(note => u32(note.order())))
  claim are_ranks(ranks, tune)

  prove every note in tune { orders.count_of(u32(note.order())) == tune.count_of(note) }
}

spec fn part_start(size: Size, part: Int, parts: Int) -> Int {
  require 0 <= part <= parts, parts > 0
  claim 0 <= result <= size

  size * part / parts
}

spec fn are_counts(counts: Map<Note, Int>, notes: [Note]) -> Bool {
  every note: Note {
    if notes.has(note) { counts.get(note) == notes.count_of(note) } else { not counts.has(note) }
  }
}

spec fn are_cell_counts(counts: [Int], notes: [Note]) -> Bool {
  opaque

  counts.size == note_cells
    and (every cell in 0..note_columns { counts[cell] == 0 })
    and every note: Note { counts[note.cell()] == notes.count_of(note) }
}

proof fn one_more_note(counts: [Int], tune: [Note], at: Int) {
  require 0 <= at < tune.size, are_cell_counts(counts, tune[..at])

  spec cell = tune[at].cell()
  claim counts.size == note_cells and 0 <= counts[cell] <= at
  claim are_cell_counts(counts.with_item_at(cell, counts[cell] + 1), tune[..at + 1])
}
