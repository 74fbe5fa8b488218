// A stylesheet called `index`.css, which has a line for each of its targets.
fn sheet(index: Int, body: Str, targets: [Int]) -> Source {
  var text = "{body}\n", links = List<Link>()
  for target in targets {
    text.add("{target}")
    links.push(Link { at: text.size, target })
    text.add(".css\n")
  }

  Source { path: "{index}.css", contents: :document(Document { bytes: text.into_bytes(), links }) }
}

fn stamp_in(named: Named) -> Text { named.name.split('.').get(1) else panic("it has no stamp") }

test "an asset is named by the SHA-256 of its bytes, and a page keeps its name" {
  page = Document { bytes: copy "a.png".bytes, links: [Link { at: 1, target: 0 }] }
  named = name_all([
    Source { path: "a.png", contents: :opaque(names.digest_of(sha256.sha256("abc"))) },
    Source { path: "index.html", contents: :document(page) },
  ])

  expect named[0].name == "a.ba7816bf8f01cfea.png"
  expect named[1].name == "index.html"
  expect named[1].rewritten == copy "a.ba7816bf8f01cfea.png".bytes
}

test "outside a loop, the stamp is of the rewritten bytes" {
  named = name_all([sheet(0, "", [1]), sheet(1, "", [1])])
  expect named[0].digest.starts_with(stamp_in(named[0]))
}

test "a loop shares one stamp, which its neighbors don't" {
  named = name_all([sheet(0, "", [1]), sheet(1, "", [2]), sheet(2, "", [1, 3]), sheet(3, "", [])])
  expect stamp_in(named[1]) == stamp_in(named[2])
  expect Set.of(named.map(stamp_in)).size == 3
}

// A later version that hashed loops another way would rename them all.
test "a loop's stamp is of its members' paths and digests" {
  expect stamp_in(name_all([sheet(0, "", [1]), sheet(1, "", [0])])[0]) == "c74df05a759cab0c"
}

const node_count = 6
type Node = Int where 0 <= it < node_count

fn site_of(edges: [(Node, Node)], edited: Node?) -> List<Source> {
  List.filled_by(node_count, index => {
    targets = edges.filter(edge => edge.0 == index).map(edge => Int(edge.1))
    sheet(index, if edited == index { "new" } else { "old" }, targets)
  })
}

// The nodes that lead to `changed`, found the slow way.
fn dependents(edges: [(Node, Node)], changed: Node) -> Set<Int> {
  var found = Set<Int>()
  found.add(changed)
  for _ in 0..node_count {
    for (from, to) in edges {
      if found.has(to) { found.add(from) }
    }
  }

  found
}

test "a change renames exactly the assets that depend on it" (
  edges: List<(Node, Node)>,
  changed: Node,
  new_target: Node?,
) {
  before = name_all(site_of(edges, none))
  after = name_all(match new_target {
    some(target) => site_of(edges + [(changed, target)], none)
    none => site_of(edges, changed)
  })

  affected = dependents(edges, changed)
  for index in 0..node_count {
    expect (before[index].name != after[index].name) == affected.has(index)
    expect (before[index].rewritten != after[index].rewritten) == affected.has(index)
  }
}

// The search for loops starts at the first file, so the page decides where it enters each.
test "a new page renames nothing, whichever assets it uses" (
  edges: List<(Node, Node)>,
  used: List<Node>,
) {
  var sources = site_of(edges, none)
  before = name_all(sources)
  sources.insert(0, Source { ..sheet(0, "", used.map(node => Int(node))), path: "index.html" })
  for edit source in sources {
    if edit source.contents is :document(document) {
      for edit link in document.links { link.target += 1 }
    }
  }

  expect name_all(sources)[1..] == before
}

test "each reference is rewritten to its target's new name" (edges: List<(Node, Node)>) {
  named = name_all(site_of(edges, none))
  for index, file in named {
    lines = edges.filter(edge => edge.0 == index).map(edge => "{named[edge.1].name}\n")
    expect file.rewritten == concat(["old\n", lines.join("")])
  }
}
