# Reviews

## 2027-01-07, of b707759

Tried with the built program:
- `--skip` with odd patterns, on files that are already live, and while skipped files came and went (300 runs).
- Text that resembles references, odd file names, a site inside a site, and the output as the site.
- Three runs at once with two of them killed (100 times), a record cut short, links in the output, and the site replaced during a run.
- 90,000 random pages, stylesheets and scripts. None caused a panic, and each that was released differed only by its checksums.
- Four real trees, such as Node's manual and npm, and large input: a 40 MB `data:` URL, 300,000 references, a loop of 30,000 scripts and 1 GB in gzip. Each took under 3 s.

Not tried: unreadable files, as the review ran as root, and a real browser.

### Bugs, worst first

**1. If the site's folder is replaced, an older site can go live over a newer one, and every run reports success.** Build tools often put a new folder in place like this:

    mkdir site v2 v3
    echo 1 >site/index.html; echo 2 >v2/index.html; echo 3 >v3/index.html
    truncate -s 600M site/film.mp4   # so that the first run takes a while
    sitestamp site www & sleep 0.2
    mv site old1; mv v2 site; sitestamp site www & sleep 0.2
    mv site old2; mv v3 site; sitestamp site www; wait
    cat www/current/site/index.html

- Right: `3`. That's the only site there since the last run began, and that run succeeded. NOTES.md says that runs take turns, and that a change to the site during a run stops it. With the same edits made in place, the first run stops, and `3` is live, 12 times out of 12.
- Seen: `2`, in 7 tries out of 12. All three runs print `released` and exit 0, with no warning. The same happens if `site` is a link that's moved with `ln -sfn` (6 out of 12).
- One run shows a part of it every time: replace `site` while it's working, and it releases the old folder and exits 0, where it should stop.

**2. A reference that comes before the page's `<base>` gets another file's checksum.** HTML wants `<base>` first, so this is a sloppy page, but by HTML's rules a browser fetches the stylesheet on reaching its tag, before there's any base.

    index.html   <link rel="stylesheet" href="m.css"><base href="/app/">
    m.css        a{}
    app/m.css    b{}

- Right: the link names `m.5f546eb4606b5c2b.css`, the published name of `/m.css`, or else the page is refused. A page that worked mustn't go live without its stylesheet.
- Seen: exit 0 and no note. The link names `m.ef2a875407aca2dd.css`, which is only in `app/`. Without `app/m.css`, the release stops with "the site has nothing at /app/m.css", though `m.css` is there.

**3. Two things that a browser ignores stop the release as missing files.** Both are rare, and nothing goes live.
- `<meta http-equiv="refresh" content="no-cache">` has no delay, so it's no refresh. Seen: exit 1, `refers to "no-cache"`.
- In a `.svg` file, `<style><!-- a{fill:url(no.png)} --></style>` holds only an XML comment. Seen: exit 1, `refers to "no.png"`.
- Right: both are released, as neither refers to a file.

### Gaps that could hurt, for the owner to decide
Each was seen, and each follows from README.md or NOTES.md.

Things that go live, or stay there:
- **A skipped draft's pictures, styles and scripts stay live.** Release `drafts/plan.svg`, and then run with `--skip drafts`: it's still served, and counted as carried along, through any number of releases that change only pages. The ticket asks for it to go. This is the open question in NOTES.md. If it's deleted from the live tree by hand, later runs keep saying so, and put an empty `drafts/` back.
- **A site folder with mode 711 turns off the check for private files.** That's a usual mode for `public_html`. A `donors.csv` with mode 600 in it goes live as 644, with no note.
- **`--skip ./drafts` and `--skip site/drafts` skip nothing,** and the drafts go live with no note. A shell's completion gives the second. Also, `?` in a pattern matches any character, which README.md doesn't say, and even a folder's final slash: `--skip 'v?'` skips `v/` as well as `v1/`.
- **Near relatives of `.env` go live:** an editor's `.env~` or `#.env#`, and `.env-prod`, `.envrc`, `prod.env` and `.htpasswd`.

Releases that succeed, but leave a page broken:
- A rewritten inline script that its page's policy allows by SHA-384 no longer matches it. Nor does `<script src="a.js">` match a policy that allows just `https://give.example/a.js`.
- A PHP page with an `integrity` for `m.css` gets the plain copy, whose bytes are rewritten if it has a `url()`. The hash no longer matches.
- A picture that only a `.wasm` file names gets no plain copy, and no note.
- A missing file stops nothing if it's named in a `.php`, `.shtml` or `.svgz` file, in `data-src`, in `new Worker("x")`, or by a URL with the site's own host.
- With the import map `{"lib/": "./lib/"}`, `import "lib/a.js"` and `import "./lib/a.js"` become two URLs for one module, and a missing `lib/gone.js` stops nothing.

Visitors in mid-donation:
- After a stylesheet changes, adding a `notes.txt` that mentions `logo.png` counts as a change of assets, and the old stylesheet goes.
- An old page's `new Worker("w.js")` gets the new release's script. JSON that an old script imports isn't carried along.
