// Why untouched files keep their names. The same references lead between them in both sites, so
// they form the same groups. Then their stamps agree, by induction on the order of those groups.
part of naming

// Two sites, their groups, and the paths that they agree on.
spec data Overlap {
  a: List<Source>,
  a_groups: List<Group>,
  b: List<Source>,
  b_groups: List<Group>,
  paths: Set<Text>,
}

spec fn Overlap.swapped(self) -> Overlap {
  Overlap { a: @b, a_groups: @b_groups, b: @a, b_groups: @a_groups, paths: @paths }
}

// The file in `b` that has the path of `a[file]`.
spec fn Overlap.twin(self, file: Int) -> Int { index_of(@b, path_at(@a, file)) }

spec fn is_among(a: [Source], file: Int, paths: Set<Text>) -> Bool {
  0 <= file < a.size and paths.has(path_at(a, file))
}

// What the lemmas below suppose. It's opaque so that each is given only the parts that it needs.
spec fn Overlap.holds(self) -> Bool {
  opaque

  is_grouped(@a, @a_groups) and is_grouped(@b, @b_groups) and agree_on(@a, @b, @paths)
}

spec fn is_grouped(sources: [Source], groups: [Group]) -> Bool {
  opaque

  has_distinct_paths(sources) and are_groups_of(sources, groups)
}

// What `is_grouped` says of one file.
proof fn place_of(sources: [Source], groups: [Group], file: Int) {
  require is_grouped(sources, groups), 0 <= file < sources.size

  spec nth = rank(groups, file)
  claim index_of(sources, path_at(sources, file)) == file
  claim nth < groups.size
  claim groups[nth].is_loop or groups[nth].members == [file]
  claim every member in groups[nth].members {
    0 <= member < sources.size and rank(groups, member) == nth
  }

  claim every target in targets(sources, file) {
    0 <= target < sources.size and rank(groups, target) <= nth
  }

  claim groups[nth].is_loop == any target in targets(sources, file) { rank(groups, target) == nth }
}

// What `holds` says of one file.
proof fn Overlap.twin_of(self, file: Int) {
  require @holds(), is_among(@a, file, @paths)

  spec other = @twin(file)
  claim is_grouped(@a, @a_groups) and is_grouped(@b, @b_groups)
  claim is_among(@b, other, @paths)
    and path_at(@b, other) == path_at(@a, file)
    and @swapped().twin(other) == file
  claim has_same_bytes(@a[file].contents, @b[other].contents)
  claim targets(@a, file).size == targets(@b, other).size
  claim every nth, target in targets(@a, file) {
    is_among(@a, target, @paths) and targets(@b, other)[nth] == @twin(target)
  }

  prove is_same_file(@a, index_of(@a, path_at(@a, file)), @b, other)
  place_of(@a, @a_groups, file)
  place_of(@b, @b_groups, other)
}

proof fn Overlap.is_mutual(self) {
  require @holds()
  claim @swapped().holds()
}

proof fn leads_to_no_later_group(
  sources: [Source],
  groups: [Group],
  from: Int,
  to: Int,
  steps: Int,
) {
  require is_grouped(sources, groups), 0 <= from < sources.size, leads_to(sources, from, to, steps)
  decreases steps
  claim rank(groups, to) <= rank(groups, from)

  if from != to
      and targets(sources, from).first_where(next => leads_to(sources, next, to, steps - 1))
        is some(next) {
    leads_to_no_later_group(sources, groups, next, to, steps - 1)
  }
}

proof fn Overlap.same_route(self, from: Int, to: Int, steps: Int) {
  require @holds(), is_among(@a, from, @paths), leads_to(@a, from, to, steps)
  decreases steps
  claim is_among(@a, to, @paths) and leads_to(@b, @twin(from), @twin(to), steps)

  @twin_of(from)
  if from != to
      and targets(@a, from).find_where(next => leads_to(@a, next, to, steps - 1)) is some(nth) {
    @same_route(targets(@a, from)[nth], to, steps - 1)
  }
}

// Two files in a group lead to each other. So do their twins, and so neither's group is the later.
proof fn Overlap.stay_together(self, file: Int, member: Int) {
  require @holds(), is_among(@a, file, @paths)
  require 0 <= member < @a.size, rank(@a_groups, member) == rank(@a_groups, file)
  claim is_among(@a, member, @paths) and is_among(@b, @twin(member), @paths)
  claim path_at(@b, @twin(member)) == path_at(@a, member)
  claim rank(@b_groups, @twin(member)) == rank(@b_groups, @twin(file))

  steps = @a_groups[rank(@a_groups, file)].members.size - 1
  prove leads_to(@a, file, member, steps) and leads_to(@a, member, file, steps)
  @same_route(file, member, steps)
  leads_to_no_later_group(@b, @b_groups, @twin(file), @twin(member), steps)
}

spec fn paths_in(sources: [Source], group: Group) -> [Text] {
  group.members.map(member => path_at(sources, member))
}

proof fn Overlap.group_is_kept(self, file: Int) {
  require @holds(), is_among(@a, file, @paths)
  require rank(@a_groups, file) < @a_groups.size, rank(@b_groups, @twin(file)) < @b_groups.size

  spec a_group = @a_groups[rank(@a_groups, file)]
  spec b_group = @b_groups[rank(@b_groups, @twin(file))]
  claim every path in paths_in(@a, a_group) { @paths.has(path) and paths_in(@b, b_group).has(path) }
  claim if a_group.is_loop { b_group.is_loop }

  @twin_of(file)
  prove every member in a_group.members {
    is_among(@a, member, @paths) and paths_in(@b, b_group).has(path_at(@a, member))
  } by {
    @stay_together(file, member)
  }

  if targets(@a, file).find_where(target => rank(@a_groups, target) == rank(@a_groups, file))
      is some(nth) {
    @stay_together(file, targets(@a, file)[nth])
  }
}

// Each of the two groups has all of the other's paths, and both are sorted.
proof fn Overlap.same_group(self, file: Int) {
  require @holds(), is_among(@a, file, @paths)
  require rank(@a_groups, file) < @a_groups.size, rank(@b_groups, @twin(file)) < @b_groups.size

  spec a_group = @a_groups[rank(@a_groups, file)]
  spec b_group = @b_groups[rank(@b_groups, @twin(file))]
  claim a_group.is_loop == b_group.is_loop and a_group.members.size == b_group.members.size
  claim every nth, member in a_group.members {
    is_among(@a, member, @paths) and b_group.members[nth] == @twin(member)
  }

  @twin_of(file)
  @is_mutual()
  @group_is_kept(file)
  @swapped().group_is_kept(@twin(file))
  same_members_sorted(paths_in(@a, a_group), paths_in(@b, b_group), (x, y) => x < y)
}

// Whether the files in the first `done` groups of `a` get the stamps that their twins do.
spec fn Overlap.stamps_agree(self, done: Int) -> Bool {
  every file in 0..@a.size {
    if is_among(@a, file, @paths) and rank(@a_groups, file) < done {
      group_stamp(@a, @a_groups, rank(@a_groups, file))
        == group_stamp(@b, @b_groups, rank(@b_groups, @twin(file)))
    }
  }
}

// When a file's turn comes, each of its targets is pending in both sites, or has the same stamp.
proof fn Overlap.same_digest_in_turn(self, file: Int) {
  require @holds(), is_among(@a, file, @paths)
  require @stamps_agree(rank(@a_groups, file))

  spec other = @twin(file)
  spec a_stamps = stamps_after(@a, @a_groups, rank(@a_groups, file))
  spec b_stamps = stamps_after(@b, @b_groups, rank(@b_groups, other))
  claim path_at(@a, file) == path_at(@b, other)
  claim file_digest(@a, file, a_stamps) == file_digest(@b, other, b_stamps)

  @twin_of(file)
  prove every nth, target in targets(@a, file) {
    a_stamps.get(target) == b_stamps.get(targets(@b, other)[nth])
  } by {
    place_of(@b, @b_groups, other)
    stamp_in_turn(@a, @a_groups, rank(@a_groups, file), target)
    stamp_in_turn(@b, @b_groups, rank(@b_groups, other), targets(@b, other)[nth])
    if rank(@a_groups, target) == rank(@a_groups, file) {
      @stay_together(file, target)
    } else if rank(@b_groups, @twin(target)) == rank(@b_groups, other) {
      @is_mutual()
      @swapped().stay_together(other, @twin(target))
    }
  }

  same_digest(@a, file, a_stamps, @b, other, b_stamps)
}

proof fn stamp_in_turn(sources: [Source], groups: [Group], done: Int, file: Int) {
  require is_grouped(sources, groups), 0 <= done <= groups.size, 0 <= file < sources.size
  claim stamps_after(sources, groups, done)[file]
    == if rank(groups, file) < done {
      group_stamp(sources, groups, rank(groups, file))
    } else {
      pending
    }
}

proof fn Overlap.same_stamp(self, file: Int) {
  require @holds(), is_among(@a, file, @paths)
  require @stamps_agree(rank(@a_groups, file))

  spec a_turn = rank(@a_groups, file)
  spec b_turn = rank(@b_groups, @twin(file))
  claim group_stamp(@a, @a_groups, a_turn) == group_stamp(@b, @b_groups, b_turn)

  place_of(@a, @a_groups, file)
  place_of(@b, @b_groups, @twin(file))
  @same_group(file)
  a_members = @a_groups[a_turn].members
  b_members = @b_groups[b_turn].members
  a_stamps = stamps_after(@a, @a_groups, a_turn)
  b_stamps = stamps_after(@b, @b_groups, b_turn)
  prove every nth, member in a_members {
    path_at(@a, member) == path_at(@b, b_members[nth])
      and file_digest(@a, member, a_stamps) == file_digest(@b, b_members[nth], b_stamps)
  } by {
    @same_digest_in_turn(member)
  }
}

proof fn Overlap.same_stamps(self, done: Int) {
  require @holds(), 0 <= done
  decreases done
  claim @stamps_agree(done)

  if done > 0 {
    @same_stamps(done - 1)
    prove every file in 0..@a.size {
      if is_among(@a, file, @paths) and rank(@a_groups, file) == done - 1 {
        group_stamp(@a, @a_groups, rank(@a_groups, file))
          == group_stamp(@b, @b_groups, rank(@b_groups, @twin(file)))
      }
    } by {
      @same_stamp(file)
    }
  }
}

proof fn Overlap.same_final_stamp(self, file: Int) {
  require @holds(), is_among(@a, file, @paths)
  claim stamps_after(@a, @a_groups, @a_groups.size).get(file)
    == stamps_after(@b, @b_groups, @b_groups.size).get(@twin(file))

  @same_stamps(@a_groups.size)
  stamp_in_turn(@a, @a_groups, @a_groups.size, file)
  stamp_in_turn(@b, @b_groups, @b_groups.size, @twin(file))
}

proof fn Overlap.same_outcome(self, file: Int) {
  require @holds(), is_among(@a, file, @paths)

  spec other = @twin(file)
  spec a_stamps = stamps_after(@a, @a_groups, @a_groups.size)
  spec b_stamps = stamps_after(@b, @b_groups, @b_groups.size)
  claim other < @b.size and a_stamps[file] == b_stamps[other]
  claim if @a[file].contents is :document(first) and @b[other].contents is :document(second) {
    with_stamps(first.bytes, first.links, a_stamps)
      == with_stamps(second.bytes, second.links, b_stamps)
  }

  @twin_of(file)
  @same_final_stamp(file)
  if @a[file].contents is :document(first) and @b[other].contents is :document(second) {
    same_rewriting(first.bytes, first.links, a_stamps, second.links, b_stamps)
  }
}
