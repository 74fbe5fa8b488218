// The steps of a release, from the author's folder to the live one.
import ./drafting { add_own_files, carry_along, has_digest, is_drafted, is_live }
import ./history { Release }
import ./integrity
import ./layout { lists_just, name_map, own_files }
import ./names
import ./naming
import ./output { Output }
import ./patterns { Patterns }
import ./site { Origin, Site }
import ./skipping
import ./summary { Summary }

pub fn publish(take origin: Origin, out: Output, patterns: Patterns) -> Summary {
  // The record lists each of the site's files under its new name.
  claim before Release.next(_, own) {
    last naming.name_all returned files and lists_just(files, own)
  }

  // This repeats a claim in main.stet, for its proof. Since `publish` has the rule above, a caller
  // knows only what `publish`'s rules say about `Release.next`.
  claim before Release.next(earlier, _) { is_live_record(earlier) }

  // Each file is drafted with the digest that the record gives it.
  claim before Output.add_bytes(_, name, bytes) { is_recorded(name, names.sha256_in_hex(bytes)) }
  claim before Output.add_copy(_, name, _, digest) { is_recorded(name, digest) }
  claim before Output.add_live_file(_, name, digest) {
    is_recorded(name, digest) and is_live(name, digest)
  }

  // None is left out, unless it's an old asset that had been deleted from the live tree.
  claim before Output.go_live(_) {
    last Release.next returned release and every name, _ in release.served {
      is_drafted(name)
        or (not release.own.has(name) and Output.live_digest(name: name) returned none)
    }
  }

  skipping.fail_if_skips_miss(origin.folder, origin.as_written, patterns.skipped)
  previous = out.live_release() else Release.empty()
  site = Site.read(origin, patterns)
  files = naming.name_all(site.sources)
  integrity.fail_if_blocked(site.sources, files)
  release = previous.next(own_files(files, site, patterns.kept))

  out.begin_draft(release, name_map(files))
  add_own_files(out, site, files, release.own)
  lost = carry_along(out, release)

  out.sync_draft()
  site.fail_if_changed()
  out.go_live()
  Summary.of(site, previous, release, lost, patterns)
}

// Before the first release, the empty one stands for the live record.
pub spec fn is_live_record(release: Release) -> Bool {
  last Output.live_release returned live and identical(release, live else Release.empty())
}

spec fn is_recorded(name: Str, digest: Str) -> Bool {
  last Release.next returned release and has_digest(release.served, name, digest)
}
