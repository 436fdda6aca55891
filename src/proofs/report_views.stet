// Shows that leaving out the views of hidden sources keeps all the others, in order.
part of report_views

// If just the open items have a view, then the views that are present show those, in order.
proof fn lines_up<V: Exact, T: Exact>(
  shown: [V?],
  items: [T],
  is_open: fn(T) -> Bool,
  shows: fn(V, T) -> Bool,
) {
  require shown.size == items.size
  require every i, item in items {
    if shown[i] is some(view) { is_open(item) and shows(view, item) } else { not is_open(item) }
  }

  claim shown.filter_map(view => view).size == items.filter(is_open).size
  claim every i, item in items.filter(is_open) { shows(shown.filter_map(view => view)[i], item) }
  decreases items.size

  if items.size > 0 {
    lines_up(shown[..items.size - 1], items[..items.size - 1], is_open, shows)
  }
}
