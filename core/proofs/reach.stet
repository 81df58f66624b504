// Lemmas which show that sharing work among a group's members doesn't change their ranges.

part of reach

spec fn joined(terms: [List<Distances>]) -> [Distances] { terms.flat_map(sets => sets) }

spec fn are_sums(sums: Distances, base: Distances, sets: [Distances], limit: Distance) -> Bool {
  every n in 0..=limit { sums.has(n) == is_sum_with_all(base, sets, n) }
}

spec fn is_sum_of_both(a: [Distances], b: [Distances], n: Int) -> Bool {
  any part in 0..=n { is_sum_of_all(b, part) and is_sum_of_all(a, n - part) }
}

proof fn sums_add(a: [Distances], b: [Distances], x: Int, y: Int) {
  require is_sum_of_all(a, x), is_sum_of_all(b, y)
  claim is_sum_of_all(a + b, x + y)
  decreases b.size

  if b.last() is some(last) {
    prove every part: Int {
      if last.has(part) and is_sum_of_all(b[..b.size - 1], y - part) { is_sum_of_all(a + b, x + y) }
    } by {
      sums_add(a, b[..b.size - 1], x, y - part)
    }
  }
}

proof fn sums_split(a: [Distances], b: [Distances], n: Int) {
  require is_sum_of_all(a + b, n)
  claim is_sum_of_both(a, b, n)
  decreases b.size

  if b.last() is some(last) {
    rest = b[..b.size - 1]
    prove every part: Int {
      if last.has(part) and is_sum_of_all(a + rest, n - part) { is_sum_of_both(a, b, n) }
    } by {
      sums_split(a, rest, n - part)
    }
  }
}

proof fn sums_join(a: [Distances], b: [Distances], n: Int) {
  claim is_sum_of_all(a + b, n) == is_sum_of_both(a, b, n)

  if is_sum_of_all(a + b, n) { sums_split(a, b, n) }
  prove every part in 0..=n {
    if is_sum_of_all(b, part) and is_sum_of_all(a, n - part) { is_sum_of_all(a + b, n) }
  } by {
    sums_add(a, b, n - part, part)
  }
}

proof fn adds_in_either_order(
  base: Distances,
  halfway: Distances,
  sums: Distances,
  first: [List<Distances>],
  second: [List<Distances>],
  limit: Distance,
) {
  require are_sums(halfway, base, joined(first), limit),
    are_sums(sums, halfway, joined(second), limit)
  claim are_sums(sums, base, joined(first + second), limit)
  claim are_sums(sums, base, joined(second + first), limit)

  (a, b) = (joined(first), joined(second))
  prove every n: Int { is_sum_of_all(a + b, n) == is_sum_of_both(a, b, n) } by {
    sums_join(a, b, n)
  }

  prove every n: Int { is_sum_of_all(b + a, n) == is_sum_of_both(a, b, n) }

  prove every x in 0..=limit, y in 0..=limit {
    if base.has(x) and is_sum_of_all(a, y) and x + y <= limit { halfway.has(x + y) }
  }

  prove are_sums(sums, base, a + b, limit)
}

// Each slider has a list of sets that add up to its leeway.
spec fn are_terms_of(
  terms: [List<Distances>],
  tree: Tree,
  ids: [Id],
  direction: Direction,
  limit: Distance,
) -> Bool {
  terms.size == ids.size and every at, id in ids {
    every n in 0..=limit {
      is_sum_of_all(terms[at], n) == can_share(tree, [id], direction, n)
    }
  }
}

proof fn terms_add_up(
  terms: [List<Distances>],
  tree: Tree,
  ids: [Id],
  direction: Direction,
  limit: Distance,
) {
  require are_terms_of(terms, tree, ids, direction, limit)
  claim every n in 0..=limit {
    is_sum_of_all(joined(terms), n) == can_share(tree, ids, direction, n)
  }

  decreases ids.size

  if not ids.is_empty() {
    last = ids.size - 1
    terms_add_up(terms[..last], tree, ids[..last], direction, limit)
    prove terms == terms[..last] + [terms[last]] and ids == ids[..last] + [ids[last]]
    prove joined(terms) == joined(terms[..last]) + terms[last]
    prove every n in 0..=limit {
      is_sum_of_all(joined(terms), n) == can_share(tree, ids, direction, n)
    } by {
      sums_join(joined(terms[..last]), terms[last], n)
      shares_join(tree, ids[..last], [ids[last]], direction, n)
    }
  }
}

proof fn all_but_one(
  terms: [List<Distances>],
  tree: Tree,
  group: Id,
  at: Size,
  direction: Direction,
  limit: Distance,
) {
  require group < tree.nodes.size

  spec members = tree.nodes[group].members

  require at < members.size, are_terms_of(terms, tree, members, direction, limit)

  claim every n in 0..=limit {
    is_sum_of_all(joined(terms.without(at)), n)
      == can_share(tree, tree.other_ids(members[at]), direction, n)
  }

  (before, id, after) = (members[..at], members[at], members[at + 1..])
  prove members == before + [id] + after
  prove before.filter(other => other != id) == before
    and after.filter(other => other != id) == after
  terms_add_up(terms.without(at), tree, members.without(at), direction, limit)
}
