// Lemmas about filters, which is how each view of a history is made.

pub proof fn filter_twice<T: Exact>(
  xs: [T],
  f: fn(T) -> Bool,
  g: fn(T) -> Bool,
  both: fn(T) -> Bool,
) {
  require every x in xs { both(x) == (f(x) and g(x)) }
  claim identical(xs.filter(f).filter(g), xs.filter(both))

  if xs.size > 0 { filter_twice(xs[..xs.size - 1], f, g, both) }
}

pub proof fn filters_swap<T: Exact>(xs: [T], f: fn(T) -> Bool, g: fn(T) -> Bool) {
  claim identical(xs.filter(f).filter(g), xs.filter(g).filter(f))

  if xs.size > 0 { filters_swap(xs[..xs.size - 1], f, g) }
}

// A filter that just the first few items fail cuts those off.
pub proof fn filter_cuts<T: Exact>(xs: [T], count: Int, f: fn(T) -> Bool) {
  require 0 <= count <= xs.size
  require every at, x in xs { f(x) == (at >= count) }
  claim identical(xs.filter(f), xs[count..])
}

pub proof fn filter_keeps_order<T: Exact>(xs: [T], f: fn(T) -> Bool, precedes: fn(T, T) -> Bool) {
  require every i in 0..xs.size {
    every j in 0..i { precedes(xs[j], xs[i]) }
  }

  spec kept = xs.filter(f)
  claim every i in 0..kept.size {
    every j in 0..i { precedes(kept[j], kept[i]) }
  }

  if xs.size > 0 { filter_keeps_order(xs[..xs.size - 1], f, precedes) }
}

// `g` is the same test as `f`, on what an item is mapped to.
pub proof fn filter_then_map<T: Exact, U: Exact>(
  xs: [T],
  f: fn(T) -> Bool,
  to: fn(T) -> U,
  g: fn(U) -> Bool,
) {
  require every x in xs { f(x) == g(to(x)) }
  claim identical(xs.filter(f).map(to), xs.map(to).filter(g))

  if xs.size > 0 { filter_then_map(xs[..xs.size - 1], f, to, g) }
}
