# Notes

## Open questions
- **Is one release of grace enough?** Only the previous release's assets are carried, as the spec says. Two different releases in quick succession, even if the second changes only a page, drop the assets from before both.
- **Which files are assets?** The spec doesn't say, so it goes by extension (the list is in src/names.stet). PDFs and JSON aren't, since they're asked for by name. A file that isn't an asset is never carried along, and a change to it renames nothing.
- **Should a script's imports be rewritten?** The spec names only pages and stylesheets, so they aren't. What a script names is also published under its own name, where a browser may still remember an old copy. A module that's both imported and named by a page has two URLs, and so runs twice.
- **Is the site served at the top of its host?** That's assumed for references that begin with `/`. A URL with a host, or one under a `<base>` that has a host, is taken to be another site's, and isn't checked or rewritten.

## Rules that must always hold
1. A published asset name never means different bytes, however many releases later.
2. A change renames exactly the assets that depend on it. Every other asset keeps its name.
3. A reference to a missing local file stops the release.
4. A visitor who loaded a page of the previous release can still get all of its assets.
5. Visitors see the whole old release or the whole new one, whatever goes wrong meanwhile.
6. My files come out as I wrote them, apart from the checksums in their references, and my own copy of the site is never touched.

## Other rules
- Every page, stylesheet and SVG is checked, even one that nothing uses, and so are links between pages. A form's `action` isn't, and nor is a frame's `srcdoc` if it has a `<base>` of its own.
- A reference to `give` is satisfied by `give.html`, or by `index.html`, `index.htm` or `index.php` in the folder `give`. Case matters.
- `favicon.ico`, `apple-touch-icon*.png` and the assets in `.well-known/` are always published under their own names too.
- A mention that can't be rewritten counts for every asset with that file name, in any folder, even if it's escaped as in a URL, JSON or HTML. The note about it is printed when that copy is new or has changed.
- `.git`, `.hg`, `.svn` and empty folders are left out. Other hidden files are published.
- These stop a release: an empty site; a symbolic link, a pipe or a device in it; a page or a stylesheet in UTF-16; a compressed page such as `index.html.gz`; and a change to the site during the run.
- The output's file system has to be able to exchange two folders, which NFS can't. Runs with the same output take turns.
- A new file gets its permissions from the umask. An unchanged one keeps its live time and permissions, where hard links work.
- The next release undoes edits and additions to the live tree. If an asset that's to be carried was edited there, the release stops. If it was deleted, the release goes on with a note. A live file that can't be read, or was replaced by a link, stops a release that would serve its name.
- A file can't take the name of a folder that still has carried assets in it. Release once without either.
- `.sitestamp-spare` in the output folder holds the last tree or an unfinished draft, and may be deleted between runs.
