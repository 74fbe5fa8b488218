// What a release does with the output folder that it finds.
import codec
import io
import json
import sha256
import server/scenarios { main_host, read_file, remove_file, run_command, write_file }
import /src/history { Release }
import /src/main { refusal, release, released, served, stamp_for, with_files, with_site }

// Nobody has two files whose checksums collide, so the record is made to say that they did.
test "a checksum that collides with a published one stops the release" with scenarios {
  with_site(() => {
    logo = release()["logo.png"]
    record = read_file("out/current/release.json") else panic("there's no record")
    write_file("out/current/release.json", record.replace("f20015ad", "00000000"))
    expect refusal().contains("{logo}: is already the published name")
  })
}

test "a live folder without a good record is left alone" with scenarios {
  with_site(() => {
    path = "out/current/{each("release.json", "someone-elses.txt")}"
    write_file(path, "?")
    _ = refusal()
    expect read_file(path) == "?"
  })
}

test "a live file that was edited is made again from the site" with scenarios {
  with_site(() => {
    logo = release()["logo.png"]
    write_file("out/current/site/{logo}", "abd")
    _ = release()
    expect served(logo) == "abc"
  })
}

test "a file may become a folder, and then a file again" with scenarios {
  with_site(() => {
    write_file("site/news", "none")
    _ = release()
    remove_file("site/news")
    write_file("site/news/index.html", "some")
    _ = release()
    expect served("news/index.html") == "some"

    io.remove_tree("site/news")
    write_file("site/news", "none")
    _ = release()
    expect served("news") == "none"
  })
}

test "a disk with no hard links gets copies, and one that can't swap is refused" with scenarios {
  with_site(() => {
    main_host().edit_disk(disk => disk.supports_links = false)
    logo = release()["logo.png"]
    write_file("site/logo.png", "second")
    _ = release()
    expect served(logo) == "abc"

    main_host().edit_disk(disk => disk.supports_swaps = false)
    expect refusal().contains("can't exchange two folders")
  })
}

test "an output folder from before imports were followed goes on working" with scenarios {
  app = "import './fees.js'"
  with_files([("app.js", app), ("fees.js", "abc")], () => {
    old_files: List<(Text, history.Role, Text)> = [
      ("app.{stamp_for(app)}.js", :stamped, app),
      ("fees.ba7816bf8f01cfea.js", :stamped, "abc"),
      ("fees.js", :plain_copy, "abc"),
    ]

    var own: history.Files = Map()
    for (name, role, text) in old_files {
      write_file("out/current/site/{name}", text)
      own[name] = history.Entry { role, digest: codec.hex(sha256.sha256(text)) }
    }

    write_file("out/current/release.json", json.encode(Release.empty().next(own)))
    expect run_command("site out") == released("2 assets, 0 other files, 2 carried along")
    for (name, _, text) in old_files { expect served(name) == text }
  })
}
