// Lets a claim say that one list is found whole inside another.

pub spec fn has_run<T: Exact>(whole: [T], run: [T]) -> Bool {
  opaque

  any at in 0..=whole.size - run.size { identical(whole[at..at + run.size], run) }
}

pub proof fn in_middle<T: Exact>(before: [T], run: [T], after: [T]) {
  claim has_run(before + run + after, run)

  prove identical((before + run + after)[before.size..before.size + run.size], run)
}

pub proof fn nested<T: Exact>(whole: [T], middle: [T], run: [T]) {
  require has_run(whole, middle), has_run(middle, run)
  claim has_run(whole, run)

  outer = start_of(whole, middle)
  inner = start_of(middle, run)
  prove identical(whole[outer + inner..outer + inner + run.size], run)
}

pub proof fn found_at<T: Exact>(whole: [T], run: [T], at: Int) {
  require 0 <= at <= whole.size - run.size, identical(whole[at..at + run.size], run)
  claim has_run(whole, run)
}

spec fn start_of<T: Exact>(whole: [T], run: [T]) -> Int {
  claim if has_run(whole, run) {
    0 <= result <= whole.size - run.size and identical(whole[result..result + run.size], run)
  }

  for at in 0..whole.size - run.size + 1 {
    invariant every earlier in 0..min(at, whole.size - run.size + 1) {
      not identical(whole[earlier..earlier + run.size], run)
    }

    if identical(whole[at..at + run.size], run) { return at }
  }

  0
}

pub proof fn flat_mapped<T: Exact, U: Exact>(whole: [T], run: [T], f: fn(T) -> List<U>) {
  require has_run(whole, run)
  claim has_run(whole.flat_map(f), run.flat_map(f))

  prove every at in 0..=whole.size - run.size {
    if identical(whole[at..at + run.size], run) { has_run(whole.flat_map(f), run.flat_map(f)) }
  } by {
    prove identical(whole, whole[..at] + run + whole[at + run.size..])
    in_middle(whole[..at].flat_map(f), run.flat_map(f), whole[at + run.size..].flat_map(f))
  }
}
