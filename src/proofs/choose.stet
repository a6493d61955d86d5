// Lemmas that show that a plan can be carried out.

part of choose

// The size at which a plan has served every note.
spec fn longest_of(words_by_size: [Size], count: Int) -> Int {
  require serves(words_by_size, count)
  claim serves_by(words_by_size, count, result)

  range_list(0, max_word_size + 1).find_where(size => serves_by(words_by_size, count, size)) else 0
}

proof fn one_more_size(shorter: [Int], words_by_size: [Size], size: Int) {
  require 1 <= size < words_by_size.size,
    shorter == words_by_size[1..][..size - 1],
    are_free(shorter)
  require words_by_size[size] <= free_after(shorter)

  spec wanted = words_by_size[1..][..size]
  claim wanted == shorter + [words_by_size[size]] and are_free(wanted)
  claim wanted.sum() == shorter.sum() + words_by_size[size]
}

proof fn equal_sizes_serve(words_by_size: [Size], size: Int, count: Size) {
  require words_by_size.size == max_word_size + 1, 1 <= size <= max_word_size, count <= 1 << size
  require words_by_size[size] == count, every shorter in 0..size { words_by_size[shorter] == 0 }
  claim serves(words_by_size, count)

  spec shorter = words_by_size[1..][..size - 1]
  all_are_free(shorter)
  prove serves_by(words_by_size, count, size)
}
