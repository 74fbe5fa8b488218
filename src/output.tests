import system { FakeDisk }

with Fs, Disk, FileInfo, FileControl = FakeDisk.new()

// This came from sha256sum.
const digest_of_abc: Digest = "ba7816bf8f01cfea414140de5dae2223b00361a396177a9cb410ff61f20015ad"

fn with_empty_draft() -> Output {
  out = Output.open("out")
  out.begin_draft(Release.empty(), Map())
  out
}

test "a copy is refused unless it has the digest that it was named by" {
  out = with_empty_draft()
  Fs.write_file("a.png", each("", "ab", "abd", "abcd"))
  expect out.add_copy("a.1.png", io.open("a.png"), digest_of_abc) fails problems.Stopped { .. }
}

test "a live file that's copied for want of hard links is refused if its digest is wrong" {
  out = with_empty_draft()
  Fs.supports_links = false
  Fs.write_file("out/current/site/a.1.png", "abd")
  expect out.add_live_file("a.1.png", digest_of_abc) fails problems.Stopped { .. }
}

test "a live file is copied if Linux refuses a link to it" {
  out = with_empty_draft()
  Fs.write_file("out/current/site/a.1.png", "abc")
  FileControl.link_in.answer_next(:failed(:denied))
  out.add_live_file("a.1.png", digest_of_abc)
  expect FileControl.link_in.calls.size == 1
  expect io.read_text("out/.sitestamp-spare/site/a.1.png") == "abc"
}

test "a file of many chunks is copied whole, and checked to its last byte" {
  out = with_empty_draft()
  var film = List.filled_by(300_000, at => u8(at % 251))
  digest = names.digest_of(sha256.sha256(film))
  Fs.write_file("a.mp4", film)
  out.add_copy("a.1.mp4", io.open("a.mp4"), digest)
  expect io.read("out/.sitestamp-spare/site/a.1.mp4") == film

  film[film.size - 1] += 1
  Fs.write_file("a.mp4", film)
  expect out.add_copy("a.2.mp4", io.open("a.mp4"), digest) fails problems.Stopped { .. }
}
