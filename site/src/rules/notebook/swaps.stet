// What swaps and new muddles do to the notebook, and to its best.
part of notebook

// Returns false if this garden's keepsake is already back, so that there's nothing to swap.
pub fn Notebook.swap(edit self) -> Bool {
  claim result == not (old @muddle).is_tidy(@here())
  claim identical(self, Notebook { ..old self, muddle: @muddle, best: @best })
  claim identical(@muddle, (old @muddle).after_swap(@here()))
  claim if result and @muddle.is_finished() {
    @muddle.count is some(count)
      and @best == min(count - @muddle.perfect_count, old @best else count)
  } else {
    @best == old @best
  }

  if @muddle.is_tidy(@here()) { return false }
  @muddle = @muddle.after_swap(@here())
  if @muddle.is_finished() and @muddle.count is some(count) {
    // So `over` is never negative.
    proof no_muddle_ends_under_its_perfect_count(self)
    over = count - @muddle.perfect_count
    @best = min(over, @best else over)
  }

  true
}

pub proof fn no_muddle_ends_under_its_perfect_count(book: Notebook) {
  claim if book.muddle.is_finished() {
    book.muddle.count is some(count) and count >= book.muddle.perfect_count
  }

  muddle.nothing_is_needed_at_the_end(book.muddle, book.here())
}

pub fn Notebook.muddle_again(edit self, seed: u64) {
  claim identical(self, Notebook { ..old self, muddle: Muddle.drawn(seed) })

  @muddle = Muddle.drawn(seed)
}
