// Why the groups share out a collection's items and counts. None of this is compiled.

part of scoring

proof fn each_item_has_one_group(by_name: Map<Text, List<Int>>, names: [Text]) {
  require are_grouped(by_name, names)
  claim every name in names { by_name.entry_list().count(entry => entry.key == name) == 1 }
  claim every at in 0..names.size {
    by_name.entry_list().count(entry => entry.value.has(at)) == 1
  }

  entries = by_name.entry_list()

  prove every at in 0..names.size { entries.count(entry => entry.value.has(at)) == 1 } by {
    count_same(entries, entry => entry.value.has(at), entry => entry.key == names[at])
  }
}

proof fn parts_add_up(whole: Grade, parts: [Grade], by_name: Map<Text, List<Int>>, names: [Text]) {
  require are_grouped(by_name, names), names.size == whole.alignments.size
  require parts.size == by_name.size
  require every i, entry in by_name.entry_list() { parts[i].is_part_of(whole, entry.value) }
  claim whole.counts.is_sum_of(parts.map(grade => grade.counts))

  steps_add_up_by_group(whole, parts, by_name, names, step => step is :matched(_))
  steps_add_up_by_group(whole, parts, by_name, names, step => step is :substituted(_, _))
  steps_add_up_by_group(whole, parts, by_name, names, step => step is :omitted(_))
  steps_add_up_by_group(whole, parts, by_name, names, step => step is :extra(_))
}

proof fn steps_add_up_by_group(
  whole: Grade,
  parts: [Grade],
  by_name: Map<Text, List<Int>>,
  names: [Text],
  is_counted: fn(Step) -> Bool,
) {
  require are_grouped(by_name, names), names.size == whole.alignments.size
  require parts.size == by_name.size
  require every i, entry in by_name.entry_list() { parts[i].is_part_of(whole, entry.value) }
  claim parts.sum(grade => grade.alignments.sum(item => item.steps.count(is_counted)))
    == whole.alignments.sum(item => item.steps.count(is_counted))

  counts = whole.alignments.map(item => item.steps.count(is_counted))
  entries = by_name.entry_list()
  sum_by_groups(
    range_list(0, names.size),
    at => names.get(at) else "",
    by_name,
    at => counts.get(at) else 0,
  )

  prove parts.map(grade => grade.alignments.sum(item => item.steps.count(is_counted)))
    == entries.map(entry => entry.value.sum(at => counts.get(at) else 0))
}

proof fn order_changes_no_total(
  listed: [ComparedGroup],
  groups: [ComparedGroup],
  first: Grade,
  second: Grade,
) {
  require is_permutation(listed, groups)
  require first.counts.is_sum_of(groups.map(group => group.first).map(grade => grade.counts))
  require second.counts.is_sum_of(groups.map(group => group.second).map(grade => grade.counts))
  claim first.counts.is_sum_of(listed.map(group => group.first.counts))
  claim second.counts.is_sum_of(listed.map(group => group.second.counts))
}
