// A change renames exactly the assets that depend on it. Nothing here is built into the program.
part of naming

// An asset keeps its name and its published bytes if neither it nor anything that it leads to has
// changed, whatever else was edited, added or removed.
pub proof fn untouched_files_keep_their_names(
  earlier: [Source],
  later: [Source],
  untouched: Set<Text>,
  path: Text,
) {
  require name_all(earlier) returns _, stamp_all(earlier) returns _
  require name_all(later) returns _, stamp_all(later) returns _
  require has_distinct_paths(earlier), are_groups_of(earlier, groups_in(earlier))
  require has_distinct_paths(later), are_groups_of(later, groups_in(later))
  require agree_on(earlier, later, untouched), untouched.has(path)

  claim name_all(earlier)[index_of(earlier, path)] == name_all(later)[index_of(later, path)]

  overlap = Overlap {
    a: earlier,
    a_groups: groups_in(earlier),
    b: later,
    b_groups: groups_in(later),
    paths: untouched,
  }

  overlap.same_outcome(index_of(earlier, path))
}

// When an asset is renamed, each file that refers to it is published with other bytes, even in a
// loop. `Release.next` then won't let that file keep a checksum name.
pub proof fn a_new_name_changes_its_users(
  earlier: [Source],
  i: Size,
  later: [Source],
  j: Size,
  nth: Size,
) {
  require name_all(earlier) returns _, stamp_all(earlier) returns _
  require name_all(later) returns _, stamp_all(later) returns _
  require is_same_file(earlier, i, later, j), nth < targets(earlier, i).size

  spec old_name = name_all(earlier).get(targets(earlier, i)[nth])?.name
  spec new_name = name_all(later).get(targets(later, j)[nth])?.name
  claim if old_name != new_name {
    name_all(earlier)[i].rewritten != name_all(later)[j].rewritten
  }

  if earlier[i].contents is :document(first) and later[j].contents is :document(second) {
    prove first.links[nth].target == targets(earlier, i)[nth]
    prove name_all(earlier)[i].rewritten is not none
      and links_fit(first.bytes, first.links, earlier.size)
    prove name_all(later)[j].rewritten is not none
      and links_fit(second.bytes, second.links, later.size)
    stamps_show(first.bytes, first.links, stamp_all(earlier), second.links, stamp_all(later), nth)
  }
}

// Whether each of these files is the same in both sites, and refers only to others among them.
pub spec fn agree_on(a: [Source], b: [Source], paths: Set<Text>) -> Bool {
  every path in paths {
    is_same_file(a, index_of(a, path), b, index_of(b, path))
      and every target in targets(a, index_of(a, path)) { paths.has(path_at(a, target)) }
  }
}

// Whether `a[i]` and `b[j]` have the same bytes, and links to the same paths.
pub spec fn is_same_file(a: [Source], i: Int, b: [Source], j: Int) -> Bool {
  0 <= i < a.size
    and 0 <= j < b.size
    and has_same_bytes(a[i].contents, b[j].contents)
    and targets(a, i).size == targets(b, j).size
    and every nth, target in targets(a, i) { path_at(a, target) == path_at(b, targets(b, j)[nth]) }
}
