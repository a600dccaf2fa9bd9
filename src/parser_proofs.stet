// Why `Stack.feed` does what the model does. Each lemma is about one turn of its loop, at which
// `count` reductions have taken the stack from `from` to `now`.
part of parser

// The same reductions would be made with any of the first `intact` states at the bottom.
spec fn reduces_above<T: Tables>(
  tables: T,
  intact: Int,
  from: [u32],
  terminal: u32,
  count: Int,
  now: [u32],
) -> Bool {
  1 <= intact <= min(from.size, now.size) and every floor in 0..intact {
    reduces(tables, from[floor..], terminal, count, now[floor..])
  }
}

spec fn facing(stack: [u32], terminal: u32) -> Position { Position { stack, rest: [terminal] } }

proof fn stopping_here<T: Tables>(
  tables: T,
  intact: Int,
  from: [u32],
  terminal: u32,
  count: Int,
  now: [u32],
) {
  require reduces_above(tables, intact, from, terminal, count, now)
  claim reduces(tables, from, terminal, count, now)
  claim if model.step(tables, facing(now, terminal)) is none
      and not model.is_settled(tables, facing(now, terminal)) {
    model.never_settles(tables, facing(from, terminal))
  }

  model.a_dead_end_never_settles(tables, from, terminal, count, now)
}

proof fn shifting<T: Tables>(
  tables: T,
  intact: Int,
  from: [u32],
  terminal: u32,
  count: Int,
  now: [u32],
  state: u32,
) {
  require reduces_above(tables, intact, from, terminal, count, now), can_be_shifted(terminal)
  require next_action(tables, facing(now, terminal)) == Action.shift(state)
  claim every floor in 0..intact {
    leads(tables, from[floor..], [terminal], count, (now + [state])[floor..])
  }
}

spec fn is_reduction<T: Tables>(tables: T, terminal: u32, now: [u32], next: [u32]) -> Bool {
  2 <= next.size <= now.size + 1
    and next[..next.size - 1] == now[..next.size - 1]
    and next_action(tables, facing(now, terminal)) is some(:reduce(rule))
    and tables.rule(rule) is some(shape)
    and next.size - 1 == now.size - shape.size
    and tables.goto(next[next.size - 2], shape.nonterminal) == next[next.size - 1]
}

proof fn reducing_above<T: Tables>(tables: T, floor: Int, terminal: u32, now: [u32], next: [u32]) {
  require is_reduction(tables, terminal, now, next), 0 <= floor < next.size - 1
  claim model.step(tables, facing(now[floor..], terminal)) == facing(next[floor..], terminal)
}

proof fn reducing<T: Tables>(
  tables: T,
  intact: Int,
  from: [u32],
  terminal: u32,
  count: Int,
  now: [u32],
  next: [u32],
) {
  require reduces_above(tables, intact, from, terminal, count, now),
    is_reduction(tables, terminal, now, next)
  claim reduces_above(tables, min(intact, next.size - 1), from, terminal, count + 1, next)

  prove every floor in 0..min(intact, next.size - 1) {
    reduces(tables, from[floor..], terminal, count + 1, next[floor..])
  }
}

spec fn LoopWatch.marked_pair(self) -> [u32] { [@marked.0, @marked.1] }

// The marked pair has become the states from its lower one up.
spec fn LoopWatch.follows<T: Tables>(self, tables: T, terminal: u32, now: [u32]) -> Bool {
  opaque

  claim if @reductions == 0 { result }

  if @reductions >= unwatched_reductions {
    1 <= @marked_depth < now.size
      and reduces(
        tables,
        @marked_pair(),
        terminal,
        @reductions - @marked_at,
        now[@marked_depth - 1..],
      )
  }
}

// At each reduction the watch marks the top pair, or else keeps a mark that's still on the stack.
spec fn LoopWatch.moves_to(
  self,
  next: LoopWatch,
  depth: Int,
  top: (u32, u32),
  is_loop: Bool,
) -> Bool {
  takes_mark =
    next.marked_at == next.reductions and next.marked_depth == depth and next.marked == top
  keeps_mark = @reductions >= unwatched_reductions
    and @marked_depth <= depth
    and next.marked_at == @marked_at
    and next.marked_depth == @marked_depth
    and next.marked == @marked
  next.reductions == @reductions + 1
    and if is_loop {
      keeps_mark and top == @marked
    } else {
      next.reductions < unwatched_reductions or takes_mark or keeps_mark
    }
}

proof fn watching<T: Tables>(
  tables: T,
  from: [u32],
  terminal: u32,
  watch: LoopWatch,
  now: [u32],
  next_watch: LoopWatch,
  next: [u32],
  is_loop: Bool,
) {
  require watch.follows(tables, terminal, now), is_reduction(tables, terminal, now, next)
  require reduces(tables, from, terminal, watch.reductions, now)
  require watch.moves_to(
    next_watch,
    next.size - 1,
    (next[next.size - 2], next[next.size - 1]),
    is_loop,
  )
  claim next_watch.follows(tables, terminal, next)
  claim if is_loop { model.never_settles(tables, facing(from, terminal)) }

  unfold watch.follows(tables, terminal, now)
  floor = watch.marked_depth - 1
  top = next.size - 2
  pair = watch.marked_pair()
  lap = watch.reductions + 1 - watch.marked_at
  if watch.reductions >= unwatched_reductions and floor <= top {
    reducing_above(tables, floor, terminal, now, next)
    if is_loop {
      model.a_loop_never_settles(
        tables,
        facing(from, terminal),
        watch.reductions + 1,
        next[..top],
        pair,
        lap,
        next[floor..top],
      )
    }
  }
}
