import ./naming { Document, Link }

// The paths aren't in order, so that a group has to be sorted.
const paths: List<Text> = ["c.css", "a.css", "e.css", "b.css", "f.css", "d.css"]

fn site_of(size: Int, refers_to: fn(Int, Int) -> Bool) -> List<Source> {
  List.filled_by(size, from => {
    var links = List<Link>()
    for target in 0..size {
      if refers_to(from, target) { links.push(Link { at: 0, target }) }
    }

    if links.is_empty() {
      return Source { path: paths[from], contents: :opaque("0".repeat(64)) }
    }

    Source { path: paths[from], contents: :document(Document { bytes: [], links }) }
  })
}

test "every site of three files is grouped as the proofs suppose" {
  for edges in 0..1 << 9 {
    sources = site_of(3, (from, to) => ((edges >> (3 * from + to)) & 1) == 1)
    claim are_groups_of(sources, groups_in(sources))
  }
}

type Node = Int where 0 <= it < 6

test "sites of six files are grouped as the proofs suppose" (edges: List<(Node, Node)>) {
  sources = site_of(6, (from, to) => edges.any(edge => edge.0 == from and edge.1 == to))
  claim are_groups_of(sources, groups_in(sources))
}
