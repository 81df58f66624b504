// Lemmas about the shape of a tree.

part of tree

pub proof fn total_without(ids: [Id], id: Id, amounts: [Amount]) {
  require are_distinct(ids)
  claim total_of(ids.filter(other => other != id), amounts)
    == total_of(ids, amounts) - if ids.has(id) { amounts.get(id) else 0 } else { 0 }

  if not ids.is_empty() { total_without(ids[..ids.size - 1], id, amounts) }
}
