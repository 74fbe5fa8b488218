# Notes

## Open questions
None.

## Rules that must always hold
1. A published checksum name never means different bytes, however many releases later.
2. A change renames exactly the assets that depend on it. Every other asset keeps its name.
3. A reference to a missing local file stops the release.
4. A visitor who loaded a page of the previous release can still get all of its assets. A release that changes no asset takes none away, even an older one, unless a file or folder needs its place.
5. Visitors see the whole old release or the whole new one, whatever goes wrong meanwhile. A stopped release leaves the live one exactly as it was.
6. My files come out as I wrote them, apart from the checksums in their references, and my own copy of the site is never touched.
7. A `.env` never goes live, and nor does a file that I've made private in a site that others may read or enter.
8. Through the references that are followed, a page gets only its own release's scripts, each under one name, even if it imports them after the next release has gone live.
9. A release takes nothing from a skipped file, and editing one changes nothing that's published.
10. A run never puts an earlier state of my site live over a later one, as long as I start it from outside whatever a build replaces. A run that's started inside a replaced folder, as with `cd site; sitestamp . ../www`, isn't stopped.

## Other rules
- Every page, stylesheet, script and SVG is checked, even one that nothing uses, and so are links between pages. A form's `action` isn't.
- A link or a frame to `give` is satisfied by `give.html`, or by `index.html`, `index.htm` or `index.php` in the folder `give`. Of those, only `index.php` satisfies a picture, a script or a stylesheet. Case matters.
- A reference that a later `<base>` would lead elsewhere is refused even if it's a link or a route. In a `srcdoc`, both the frame's base and the page's count. A URL that's only a fragment or a query names no file, and may come first.
- A URL in `supports(…)`, as on an `@import`, is only a mention, like one in an `@supports` condition.
- Inline scripts are read in XHTML, SVG and `srcdoc` too. A script's `type` or `language` is read as a browser reads it, so `text/javascript; charset=utf-8` isn't JavaScript. The text of a script with a `src`, or in SVG an `href`, is only a mention.
- A script with bad syntax still has the references that can be made out. An import map that isn't JSON has none, and no refused keys, since a browser ignores it.
- In an import map, an address or a key is a URL only if it begins `/`, `./` or `../`, but a scope always is, so the scope `js/app.js` is refused. So is a local key under `integrity`. If a key is repeated, each of its addresses is a reference.
- Each of a page's policies is judged by itself, wherever it is in the page. It covers the page's `srcdoc` frames too. A style or a script that isn't UTF-8 is hashed as Latin-1.
- A `nonce` doesn't save a rewritten element whose written hash is in any of a policy's directives, and whose published hash is in none. An empty `nonce` is none, and of a repeated directive the first governs.
- `favicon.ico`, `apple-touch-icon*.png` and the assets in `.well-known/` are always published under their own names too.
- A mention that can't be rewritten counts for every asset with that file name, in any folder, even if it's escaped as in a URL, a script, CSS or HTML, up to three times over. A script's escapes there are JSON's, `\x` and `\u{…}`. A `+` in it may stand for a space or for itself, wherever it's written, but in a reference's path it means only itself. The note about it is printed when that copy is new or has changed.
- Every text file is searched for mentions, even in UTF-16. One of an unknown kind is text if its first 8,000 bytes have no zero. Known kinds are searched inside gzip too, but not zstd or Brotli.
- Empty folders are left out. Their permissions stop nothing, and nor do those of `.git`, `.hg` or `.svn`, or of a folder that holds only those or skipped files, if it can be listed. A folder called `.env` is published.
- A `--skip` pattern that ends in `/` matches no ordinary file. It does match a symbolic link, wherever that leads, since links aren't followed to find out. The site's own folder has no path, so `--skip /` matches nothing.
- Whether a `--skip` pattern matches anything, with or without SITE's path, is judged for each by itself. An empty folder counts, and so does what another pattern skips, but not what's inside `.git`, `.hg`, `.svn` or a folder that can't be listed. All such mistaken patterns are reported together, before any file is read.
- A `.env` is named even inside a private folder. Nothing private is read, so its own references aren't checked. A reference into a private folder that the program can't list is reported as missing.
- These stop a release: an empty site; a symbolic link, a pipe or a device in it; a page or a stylesheet in UTF-16; and a compressed page such as `index.html.gz`.
- The output's file system has to be able to exchange two folders, which NFS can't.
- Runs with the same output take turns, and one stops if SITE is replaced while it waits.
- An unchanged file keeps its live time, where hard links work.
- The next release undoes edits and additions to the live tree. If an asset that's to be carried was edited there, the release stops. If it was deleted, the release goes on with a note. A live file that can't be read, or was replaced by a link, stops a release that would serve its name.
- A folder can't take the name of one of the previous release's own assets. An older asset gives way to a file or a folder with no note, and the others stay, even one that refers to it.
- `.sitestamp-spare` in the output folder holds the last tree or an unfinished draft, and may be deleted between runs.
