// Why a memo that's right stays right, and parses as the model does.
part of memo

pub proof fn an_empty_memo_is_right<T: Tables>(memo: Memo, tables: T, book: Phrasebook) {
  claim if memo.is_empty() { memo.is_right(tables, book) }
}

// The splitter adds to the book between one piece and the next.
pub proof fn more_phrases_do_no_harm<T: Tables>(
  memo: Memo,
  tables: T,
  book: Phrasebook,
  next_book: Phrasebook,
) {
  require next_book.extends(book)
  claim if memo.is_right(tables, book) { memo.is_right(tables, next_book) }
}

proof fn staying_right<T: Tables>(
  tables: T,
  memo: Memo,
  book: Phrasebook,
  next: Memo,
  next_book: Phrasebook,
) {
  require next.moves == memo.moves,
    next.windows.lists.extends(memo.windows.lists),
    next_book.extends(book)
  claim if memo.is_right(tables, book) { next.is_right(tables, next_book) }
}

proof fn recalling<T: Tables>(
  tables: T,
  memo: Memo,
  book: Phrasebook,
  stack: Stack,
  slot: u16,
  window: Window,
  phrase: Phrase,
) {
  spec move = memo.moves[slot]

  require memo.is_right(tables, book), memo.has(window), memo.floor <= stack.states.size
  require move.key == key_of(window, phrase), phrase < book.size()

  claim memo.has(move.to) and move.tokens == book.terminals(phrase).size
  claim leads(
    tables,
    memo.whole_stack(stack, window),
    book.terminals(phrase),
    move.reductions,
    memo.whole_stack(stack, move.to),
  )

  model.leads_on_any_stack(
    tables,
    stack.states[..memo.floor],
    memo.windows.at(number_of(window)),
    book.terminals(phrase),
    move.reductions,
    memo.windows.at(number_of(move.to)),
  )
}

proof fn parsing_one_more<T: Tables>(
  tables: T,
  book: Phrasebook,
  found: [Phrase],
  run: Run,
  middle: [u32],
  more: Int,
  to: [u32],
) {
  spec at = run.at
  spec terminals = book.terminals(found[at])
  spec reductions = run.recalled + run.worked_out
  spec was_right = has_parsed(tables, book, found, at, run.from, run.tokens, reductions, middle)

  require at < found.size, found[at] < book.size()
  require was_right, leads(tables, middle, terminals, more, to)

  claim has_parsed(
    tables,
    book,
    found,
    at + 1,
    run.from,
    run.tokens + terminals.size,
    reductions + more,
    to,
  )

  model.leads_further(
    tables,
    run.from,
    book.spell_out(found[..at]),
    reductions,
    middle,
    terminals,
    more,
    to,
  )
}
