// Lemmas for the splitter.
part of phrases

proof fn clearing_a_bit(mask: u64) {
  spec rest = masks.clear_first_set_bit(mask)
  claim (mask == 0) == (mask.count_ones() == 0)
  claim rest.count_ones() == max(mask.count_ones() - 1, 0)
  claim mask == 0 or masks.first_set_bit(rest) > masks.first_set_bit(mask)
}

// A splitter stays right if each of its slots is as it was, or stands for its phrase.
proof fn staying_right(before: Splitter, after: Splitter, lexicon: Lexicon) {
  require after.book.extends(before.book), before.shapes.is_prefix_of(after.shapes)
  require after.has_digits_in_keywords == before.has_digits_in_keywords
  require if before.has_digits_in_keywords or shapes.has_no_digits_in_literals(lexicon) {
    every at, slot in after.slots {
      slot == before.slots[at]
        or stands_for(lexicon, after.shapes[slot.shape], after.book.terminals(slot.phrase))
    }
  }

  claim if before.is_right(lexicon) { after.is_right(lexicon) }

  unfold before.is_right(lexicon)
  unfold after.is_right(lexicon)
}

proof fn a_shape_has_its_phrase(lexicon: Lexicon, text: [u8], shape: Shape, terminals: [u32]) {
  spec ends_line = text.last() == '#' and lexicon.has_newline
  spec phrase = if ends_line { terminals + [token_rules.terminal_of(:newline)] } else { terminals }

  require shapes.is_cut_cleanly(text), is_shape_of(shape, text)
  require shapes.all_begin_with(lexicon, text, shapes.resumption(text), terminals)

  claim stands_for(lexicon, shape, phrase)

  unfold stands_for(lexicon, shape, phrase)
  prove every job: List<u8>, size: Size {
    if size <= job.size and shapes.is_cut_cleanly(job[..size]) and is_shape_of(shape, job[..size]) {
      shapes.reads_as(lexicon, job, size, phrase)
    }
  } by {
    prove shape[size - 1] != 0 and shape[text.size - 1] != 0
    prove size == text.size
    prove every k in 0..size {
      job[k] == text[k] or job[k].is_digit() and text[k].is_digit()
    } by {
      prove shape[k] == if job[k].is_digit() { '3' } else { job[k] }
    }

    shapes.a_phrase_is_read(lexicon, text, terminals, job)
  }
}
