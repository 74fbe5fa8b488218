// Hashes in a page's `integrity` attributes and policies, which rewriting can make wrong.
import codec
import io
import sha256
import server/scenarios { run_command, write_file }
import /src/main { refusal, release, tree_at, with_files, with_site }

// This is the SHA-384 of css/main.css as it's written, from Python's hashlib.
const written_hash = "sha384-5J4jX5hcQp5XdAoqUGA4JJp4UTVnpDmsbZRH5VMwYrlL2Q2p5OClWCx6BbcGIPyQ"

test "a stylesheet that its page's integrity would block stops the release" with scenarios {
  with_site(() => {
    write_file("site/index.html", "\n<link href=css/main.css integrity='{written_hash}'>")
    report = refusal()
    expect report.starts_with("sitestamp: index.html:2: ") and not io.exists("out/current")

    hash = report.words().first_where(word => word.starts_with("sha256-"))
    write_file("site/index.html", "<link href=css/main.css integrity='{hash else written_hash}'>")
    _ = release()
  })
}

test "a stronger hash beside the right SHA-256 stops the release, with its line" with scenarios {
  hashes = "sha256-PSP01GGWDlZlbsup3uJfLxSVBcSL8w4uiInQdrFUTXE= "
    + "sha384-32lVA2JGPrjqO+f6U42gYgo4jboIw3oLBxnaZHcftPymn7AGGvXUF81y5CPhXqPv"
  link = "<link rel=\"stylesheet\" href=\"m.css\" integrity=\"{hashes}\">"
  with_files(
    [
      ("index.html", "<title>Give</title>\n\n{link}\n"),
      ("m.css", "a \{ background: url(a.png) }\n"),
      ("a.png", "png\n"),
    ],
    () => { expect refusal().starts_with("sitestamp: index.html:3: ") },
  )
}

test "a stylesheet whose bytes stay the same may have any hash" with scenarios {
  with_site(() => {
    write_file("site/css/main.css", "")
    write_file("site/index.html", "<link href=css/main.css integrity='{written_hash}'>")
    _ = release()
  })
}

data Hash { strength: Strength, is_of_published: Bool }
type Strength = Int where 0 <= it <= 2
type Hashes = List<Hash> where it.size <= 3

fn Hash.written(self, text: Str) -> Text {
  match @strength {
    0 => "sha256-{codec.base64(sha256.sha256(text))}?option"
    1 => "sha384-{"A".repeat(64)}"
    else => "sha512-{"A".repeat(86)}=="
  }
}

test "a release goes live just if a browser would accept its hashes" (listed: Hashes)
    with scenarios {
  set_time_limit(120s)
  with_site(() => {
    var value = "unknown-abc"
    for hash in listed {
      logo = if hash.is_of_published { "logo.ba7816bf8f01cfea.png" } else { "logo.png" }
      value.add(" {hash.written("url(../{logo})")}")
    }

    link = "<link integrity='{value}' href='/css/main.css?v=1'/>"
    (path, text) = each(("a/b.xhtml", link), ("b.html", "<iframe srcdoc=\"{link}\"></iframe>"))
    write_file("site/{path}", text)

    // A browser tries only the strongest kind that's listed, and the stronger ones here are wrong.
    is_accepted = listed.is_empty()
      or (listed.all(hash => hash.strength == 0) and listed.any(hash => hash.is_of_published))
    expect run_command("site out").exit_code == if is_accepted { 0 } else { 1 }
  })
}

test "a script's integrity is checked only if the script is rewritten" with scenarios {
  tag = each(
    `<script type="module" src="app.js" integrity="@"></script>`,
    `<link rel="modulepreload" href="app.js" integrity="@">`,
  )

  with_files(
    [
      ("index.html", tag.replace("@", "sha256-SyKYYxIb7Gvl2Zq78/LwjIy4vSuZxhVUHl2pO1j/IMc=")),
      ("fees.html", tag.replace("app.js", "fees.js").replace("@", written_hash)),
      ("app.js", `import{fee}from"./fees.js?v=1";// import "./fees.js"` + "\n"),
      ("fees.js", "export const fee = 2;\n"),
    ],
    () => {
      hash = "sha256-Ha7/n098Hs5JgDUvmFyqvdXNiY4ykhYn03Qf3c9pf38="
      expect refusal().words().has(hash)
      write_file("site/index.html", tag.replace("@", hash))
      _ = release()
    },
  )
}

// These are the SHA-256s of the style below, with LF for CRLF.
const style_as_written = "sha256-TUQCpSQjbFyE4o3XLeb7ZGW2jyxKtq4LG6Ggf9ljinU="
const style_as_published = "sha256-leq8RWbz4olGKr+yOWElbgnwJA1riWJ1Lh2Y76lSAJU="

fn page_allowing(hash: Str) -> Text {
  "<meta http-equiv=\"Content-Security-Policy\" content=\"style-src '{hash}'\">\r\n"
    + "<style>\r\na\{b:url(a.png)}\r\n</style>\r\n"
}

test "a style that its page's policy would block stops the release" with scenarios {
  with_site(() => {
    _ = release()
    before = tree_at("out/current")
    write_file("site/a.png", "png\n")
    write_file("site/index.html", page_allowing(style_as_written))
    report = refusal()
    expect tree_at("out/current") == before
    expect report.starts_with("sitestamp: index.html:2: ")
    expect report.words().has(style_as_published)

    write_file("site/index.html", page_allowing(style_as_published))
    _ = release()
  })
}

test "an import map that its page's policy would block stops the release" with scenarios {
  home = `<meta http-equiv="Content-Security-Policy" content="script-src '@'">`
    + "\n"
    + `<script type="importmap">{"imports":{"fees":"./fees.js"}}</script>`

  listed = each(
    "sha256-mjUXQ7ma0zk+SGBKipXnyyNWSBir+S/c1XVlz5C579M=",  // As it's written.
    "sha256-2Y19vCaCJQgMYFgrTJNQBMxLJixzb+n2XAQby+tIS5A=",  // As it was published with a fee of 1.
  )

  stale = home.replace("@", listed)
  with_files([("index.html", stale), ("fees.js", "export const fee = 2;\n")], () => {
    hash = "sha256-MDL84HHME8uqLVZQJbo45x4gVnlMG0HDlGgjd1WB12w="
    expect refusal().starts_with("sitestamp: index.html:2: has a script that's rewritten")
    expect refusal().words().has(hash)
    write_file("site/index.html", home.replace("@", hash))
    _ = release()
  })
}
