// Lemmas for counting notes, and the terms that only its helpers use.

part of count

// What `sort_key` gives for this note of the tune.
spec fn key_in(tune: [Note], note: Note) -> Int { note.order() - tune.count_of(note) * note_orders }

// Whether there's one key for each of the tune's notes, in any order.
spec fn are_keys(keys: [Int], tune: [Note]) -> Bool {
  keys.all_distinct(key => key)
    and (every key in keys {
      any note in tune { key == key_in(tune, note) }
    })
    and every note in tune { keys.has(key_in(tune, note)) }
}

proof fn keys_give_tallies(keys: [Int], tallies: [Tally], tune: [Note]) {
  require are_keys(keys, tune), tallies.size == keys.size
  require every i in 0..keys.size {
    every j in 0..i { keys[j] < keys[i] }
  }

  require every i, tally in tallies { keys[i] == tally.note.order() - tally.count * note_orders }
  claim are_tallies(tallies, tune)
  claim is_ranked(tallies)
}

// The same as `are_keys`, for notes that are given by their orders, and with the keys in that
// order.
spec fn are_keys_of_orders(keys: [Int], orders: [u32]) -> Bool {
  (every i in 0..keys.size {
    every j in 0..i {
      keys[j].floor_mod(note_orders) < keys[i].floor_mod(note_orders)
    }
  })
    and (every key in keys {
      any order in orders { key == order - orders.count_of(order) * note_orders }
    })
    and every order in orders {
      order < note_orders and keys.has(order - orders.count_of(order) * note_orders)
    }
}

proof fn one_more_order(before: [Int], after: [Int], orders: [u32], next: u32) {
  require are_keys_of_orders(before, orders),
    next < note_orders,
    every order in orders { order <= next }

  spec key = next - (orders.count_of(next) + 1) * note_orders

  require if orders.has(next) {
    before.size > 0
      and before[before.size - 1] == key + note_orders
      and after == before[..before.size - 1] + [key]
  } else {
    after == before + [key]
  }

  claim are_keys_of_orders(after, orders + [next])

  spec more = orders + [next]
  prove key.floor_mod(note_orders) == next and key == next - more.count_of(next) * note_orders
}

proof fn orders_stand_for_notes(keys: [Int], orders: [u32], tune: [Note]) {
  require are_keys_of_orders(keys, orders),
    is_permutation(orders, tune.map(note => u32(note.order())))
  claim are_keys(keys, tune)

  prove every note in tune { orders.count_of(u32(note.order())) == tune.count_of(note) }
}

spec fn part_start(size: Size, part: Int, parts: Int) -> Int {
  require 0 <= part <= parts, parts > 0
  claim 0 <= result <= size

  size * part / parts
}

spec fn are_counts(counts: Map<Note, Int>, notes: [Note]) -> Bool {
  every note: Note {
    if notes.has(note) { counts.get(note) == notes.count_of(note) } else { not counts.has(note) }
  }
}

spec fn are_cell_counts(counts: [Int], notes: [Note]) -> Bool {
  opaque

  counts.size == note_cells
    and (every cell in 0..note_columns { counts[cell] == 0 })
    and every note: Note { counts[note.cell()] == notes.count_of(note) }
}

proof fn one_more_note(counts: [Int], tune: [Note], at: Int) {
  require 0 <= at < tune.size, are_cell_counts(counts, tune[..at])

  spec cell = tune[at].cell()
  claim counts.size == note_cells and 0 <= counts[cell] <= at
  claim are_cell_counts(counts.with_item_at(cell, counts[cell] + 1), tune[..at + 1])
}
