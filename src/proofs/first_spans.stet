// Shows that `are_first` allows just one answer.
part of spans

// If the lists agree before `n`, then `b` has a span there too, which is no later and no shorter.
proof fn next_span_agrees(a: [Span], b: [Span], limit: Int, is_wanted: fn(Int) -> Bool, n: Int) {
  require are_first(a, limit, is_wanted), are_first(b, limit, is_wanted)
  require 0 <= n < a.size, n <= b.size, every i in 0..n { a[i] == b[i] }
  claim n < b.size and b[n].start <= a[n].start
  claim if b[n].start == a[n].start { b[n].end >= a[n].end }

  prove covers(a, a[n].start) and is_wanted(a[n].start)
  prove not covers(b, b[n].end)
    and not is_full_before(b, limit, b[n].end)
    and not is_wanted(b[n].end)
}

proof fn agree_up_to(a: [Span], b: [Span], limit: Int, is_wanted: fn(Int) -> Bool, n: Int) {
  require are_first(a, limit, is_wanted), are_first(b, limit, is_wanted)
  require 0 <= n <= max(a.size, b.size)
  claim n <= a.size and n <= b.size and every i in 0..n { a[i] == b[i] }
  decreases n

  if n > 0 {
    agree_up_to(a, b, limit, is_wanted, n - 1)
    if n <= a.size { next_span_agrees(a, b, limit, is_wanted, n - 1) }
    if n <= b.size { next_span_agrees(b, a, limit, is_wanted, n - 1) }
  }
}

pub proof fn first_spans_are_unique(a: [Span], b: [Span], limit: Int, is_wanted: fn(Int) -> Bool) {
  require are_first(a, limit, is_wanted), are_first(b, limit, is_wanted)
  claim a == b

  agree_up_to(a, b, limit, is_wanted, max(a.size, b.size))
}
