// Sorts a site's files into the groups that are named together: each loop, and each other file.
import graph
import ./naming { Source }

pub data Group { members: List<Int>, is_loop: Bool }

pub fn groups_in(sources: [Source]) -> List<Group> {
  require sources.all(source => source.links().all(link => link.target < sources.size))

  // The library's search for loops has no proof, so the proofs about names start from this.
  tested claim if has_distinct_paths(sources) { are_groups_of(sources, result) }

  needs = graph.Graph.of(sources, (edges, source) => {
    for link in source.links() { edges.add(link.target) }
  })

  components = needs.strongly_connected_components()
  components.to_lists().map(members => Group {
    // They're sorted, since the order that they were found in depends on other files.
    members: members.sorted_by(index => sources[index].path[..]),
    is_loop: needs.is_on_cycle(components, members[0]),
  })
}

pub spec fn are_groups_of(sources: [Source], groups: [Group]) -> Bool {
  has_each_file_once(sources, groups)
    and has_targets_first(sources, groups)
    and has_only_loops_together(sources, groups)
    and has_members_sorted(sources, groups)
}

pub spec fn has_each_file_once(sources: [Source], groups: [Group]) -> Bool {
  (every file in 0..sources.size { rank(groups, file) < groups.size })
    and every nth, group in groups {
      every member in group.members { 0 <= member < sources.size and rank(groups, member) == nth }
    }
}

// A file refers to no later group, and to its own just if that's a loop.
pub spec fn has_targets_first(sources: [Source], groups: [Group]) -> Bool {
  every nth, group in groups {
    every member in group.members {
      (every target in targets(sources, member) {
        0 <= target < sources.size and rank(groups, target) <= nth
      }) and group.is_loop == any target in targets(sources, member) { rank(groups, target) == nth }
    }
  }
}

pub spec fn has_only_loops_together(sources: [Source], groups: [Group]) -> Bool {
  every group in groups {
    (group.is_loop or group.members.size == 1) and every from in group.members {
      every to in group.members { leads_to(sources, from, to, group.members.size - 1) }
    }
  }
}

pub spec fn has_members_sorted(sources: [Source], groups: [Group]) -> Bool {
  every group in groups {
    group.members.map(member => path_at(sources, member)).strictly_sorted((a, b) => a < b)
  }
}

// The position of a file's group.
pub spec fn rank(groups: [Group], file: Int) -> Int {
  opaque

  claim 0 <= result <= groups.size
  claim if result < groups.size { groups[result].members.has(file) }

  groups.find_where(group => group.members.has(file)) else groups.size
}

// Whether at most `steps` references lead from one file to the other.
pub spec fn leads_to(sources: [Source], from: Int, to: Int, steps: Int) -> Bool {
  decreases steps

  from == to
    or (steps > 0 and any next in targets(sources, from) { leads_to(sources, next, to, steps - 1) })
}

// The files that this one refers to, in the order of its links.
pub spec fn targets(sources: [Source], file: Int) -> [Int] {
  source = sources.get(file) else return []
  source.links().map(link => Int(link.target))
}

pub spec fn path_at(sources: [Source], file: Int) -> Text { sources.get(file)?.path else "" }

// It's the number of sources if none has that path.
pub spec fn index_of(sources: [Source], path: Text) -> Int {
  opaque

  claim 0 <= result <= sources.size
  claim if result < sources.size { sources[result].path == path }

  sources.find_where(source => source.path == path) else sources.size
}

pub spec fn has_distinct_paths(sources: [Source]) -> Bool {
  every index, source in sources { index_of(sources, source.path) == index }
}
