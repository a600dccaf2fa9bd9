// Lemmas for the splitter.
part of phrases

proof fn clearing_a_bit(mask: u64) {
  spec rest = masks.clear_first_set_bit(mask)
  claim (mask == 0) == (mask.count_ones() == 0)
  claim rest.count_ones() == max(mask.count_ones() - 1, 0)
  claim mask == 0 or masks.first_set_bit(rest) > masks.first_set_bit(mask)
}

proof fn a_shape_has_its_phrase(lexicon: Lexicon, text: [u8], shape: Shape, terminals: [u32]) {
  spec ends_line = text.last() == '#' and lexicon.has_newline
  spec phrase = if ends_line { terminals + [token_rules.terminal_of(:newline)] } else { terminals }

  require shapes.is_cut_cleanly(text), is_shape_of(shape, text)
  require shapes.all_begin_with(lexicon, text, shapes.resumption(text), terminals)

  claim stands_for(lexicon, shape, phrase)
}
