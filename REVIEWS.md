# Reviews

## 2027-01-07, of b707759

Tried with the built program:
- `--skip` with odd patterns, on files that are already live, and while skipped files came and went (300 runs).
- Text that resembles references, odd file names, a site inside a site, and the output as the site.
- Three runs at once with two of them killed (100 times), a record cut short, links in the output, and the site replaced during a run.
- 90,000 random pages, stylesheets and scripts. None caused a panic, and each that was released differed only by its checksums.
- Four real trees, such as Node's manual and npm, and large input: a 40 MB `data:` URL, 300,000 references, a loop of 30,000 scripts and 1 GB in gzip. Each took under 3 s.

Not tried: unreadable files, as the review ran as root, and a real browser.

### Bugs, worst first

**1. If the site's folder is replaced, an older site can go live over a newer one, and every run reports success.** Build tools often put a new folder in place like this:

    mkdir site v2 v3
    echo 1 >site/index.html; echo 2 >v2/index.html; echo 3 >v3/index.html
    truncate -s 600M site/film.mp4   # so that the first run takes a while
    sitestamp site www & sleep 0.2
    mv site old1; mv v2 site; sitestamp site www & sleep 0.2
    mv site old2; mv v3 site; sitestamp site www; wait
    cat www/current/site/index.html

- Right: `3`. That's the only site there since the last run began, and that run succeeded. NOTES.md says that runs take turns, and that a change to the site during a run stops it. With the same edits made in place, the first run stops, and `3` is live, 12 times out of 12.
- Seen: `2`, in 7 tries out of 12. All three runs print `released` and exit 0, with no warning. The same happens if `site` is a link that's moved with `ln -sfn` (6 out of 12).
- One run shows a part of it every time: replace `site` while it's working, and it releases the old folder and exits 0, where it should stop.

**2. A reference that comes before the page's `<base>` gets another file's checksum.** HTML wants `<base>` first, so this is a sloppy page, but by HTML's rules a browser fetches the stylesheet on reaching its tag, before there's any base.

    index.html   <link rel="stylesheet" href="m.css"><base href="/app/">
    m.css        a{}
    app/m.css    b{}

- Right: the link names `m.5f546eb4606b5c2b.css`, the published name of `/m.css`, or else the page is refused. A page that worked mustn't go live without its stylesheet.
- Seen: exit 0 and no note. The link names `m.ef2a875407aca2dd.css`, which is only in `app/`. Without `app/m.css`, the release stops with "the site has nothing at /app/m.css", though `m.css` is there.

**3. Two things that a browser ignores stop the release as missing files.** Both are rare, and nothing goes live.
- `<meta http-equiv="refresh" content="no-cache">` has no delay, so it's no refresh. Seen: exit 1, `refers to "no-cache"`.
- In a `.svg` file, `<style><!-- a{fill:url(no.png)} --></style>` holds only an XML comment. Seen: exit 1, `refers to "no.png"`.
- Right: both are released, as neither refers to a file.

### Gaps that could hurt, for the owner to decide
Each was seen, and each follows from README.md or NOTES.md.

Things that go live, or stay there:
- **A skipped draft's pictures, styles and scripts stay live.** Release `drafts/plan.svg`, and then run with `--skip drafts`: it's still served, and counted as carried along, through any number of releases that change only pages. The ticket asks for it to go. This is the open question in NOTES.md. If it's deleted from the live tree by hand, later runs keep saying so, and put an empty `drafts/` back.
- **A site folder with mode 711 turns off the check for private files.** That's a usual mode for `public_html`. A `donors.csv` with mode 600 in it goes live as 644, with no note.
- **`--skip ./drafts` and `--skip site/drafts` skip nothing,** and the drafts go live with no note. A shell's completion gives the second. Also, `?` in a pattern matches any character, which README.md doesn't say, and even a folder's final slash: `--skip 'v?'` skips `v/` as well as `v1/`.
- **Near relatives of `.env` go live:** an editor's `.env~` or `#.env#`, and `.env-prod`, `.envrc`, `prod.env` and `.htpasswd`.

Releases that succeed, but leave a page broken:
- A rewritten inline script that its page's policy allows by SHA-384 no longer matches it. Nor does `<script src="a.js">` match a policy that allows just `https://give.example/a.js`.
- A PHP page with an `integrity` for `m.css` gets the plain copy, whose bytes are rewritten if it has a `url()`. The hash no longer matches.
- A picture that only a `.wasm` file names gets no plain copy, and no note.
- A missing file stops nothing if it's named in a `.php`, `.shtml` or `.svgz` file, in `data-src`, in `new Worker("x")`, or by a URL with the site's own host.
- With the import map `{"lib/": "./lib/"}`, `import "lib/a.js"` and `import "./lib/a.js"` become two URLs for one module, and a missing `lib/gone.js` stops nothing.

Visitors in mid-donation:
- After a stylesheet changes, adding a `notes.txt` that mentions `logo.png` counts as a change of assets, and the old stylesheet goes.
- An old page's `new Worker("w.js")` gets the new release's script. JSON that an old script imports isn't carried along.

## 2027-01-07, a second look at the same code (f2a7c09)

The bugs above are still open. Tried with the built program, where that review didn't look:
- Unreadable files and folders, skipped or not, in a process without root's exemption from permissions. None was silently left out.
- 16,000 runs in 400 random histories, with loops, mentions, `--keep`, `--skip`, and files that turn into folders. The names and the served tree matched a separate model.
- Rust's manuals (51,906 files), read back with Python's HTML parser. Every link and `url()` to an asset still led to it.
- 200,000 files, a 900 MB CSV and a 50 MB PDF that passes for text. Each took under 9 s, though the CSV took 2.6 GB of memory.
- Failed writes, closed output streams, odd arguments, a 6,000-byte path, and odd JavaScript, SVG and XHTML.

Not tried: a real browser or web server. What's said of them here goes by their rules.

### Bugs, worst first

**4. A mention that writes a space as `+` is missed, so the page goes live without its picture.** That's how PHP's `urlencode` and JavaScript's `URLSearchParams` write a query.

    index.html     <img src="thumb.php?f=our+team.jpg">
    thumb.php      <?php readfile(basename($_GET["f"]));
    our team.jpg   x

- Right: `our team.jpg` is published under its own name too, with a note. NOTES.md says that a mention counts "even if it's escaped as in a URL", and with `our%20team.jpg` it does.
- Seen: exit 0 and no note. The live tree has only `our team.73cb3858a687a849.jpg`. The same goes for an `og:image` of `https://img.example/fit?url=https%3A%2F%2Fgive.example%2Four+team.jpg`.

**5. A `<style>` that isn't CSS is read as CSS, and stops the release.** Tailwind's and Less's browser builds use these. Each is a whole `index.html`, in a site that has `img/a.png`:

    <style type="text/tailwindcss">@import "tailwindcss";</style>
    <style type="text/less">@d: "img"; a{b:url("@{d}/a.png")}</style>

- Right: both are released. A browser ignores a `<style>` of another type, as it does a `<script>`, so no file is missing.
- Seen: exit 1, with `refers to "tailwindcss"` and `refers to "@{d}/a.png"`.

**6. A folder that's empty, or holds only skipped files, can stop a release by going away.** The site has 3,000 small files, and this runs meanwhile, as a build tool's scratch folder might:

    while :; do mkdir site/zcache; touch site/zcache/a.tmp; sleep .05; rm -r site/zcache; sleep .05; done

- Right: `sitestamp site www --skip '*.tmp'` always succeeds. The ticket lets a skipped file change during the run, and NOTES.md says that empty folders stop nothing.
- Seen: exit 1 in 7 runs out of 60, with `site: changed while the release was being made`. With the folder left empty and no `--skip`, it's 10 out of 60. With `--skip 'zcache/*'`, none.

**7. More valid markup that stops the release, though no file is missing.** All are rare, and each should be released. Seen: exit 1, with `refers to` and the text in brackets. The site has `a.png` and `a.js`.
- In a `.svg`, a style that's only partly CDATA: `<style><![CDATA[a{}]]>b{fill:url(&quot;a.png&quot;)}</style>` [`&quot;a.png&quot;`].
- In a `.svg`, an entity that's never used: `<!DOCTYPE svg [<!ENTITY g "<g><image href='no.png'/></g>">]><svg/>` [`no.png`].
- In a `.xhtml`, another namespace's attribute: `<img xmlns:th="x" th:src="@{/a.png}" src="a.png"/>` [`@{/a.png}`].
- In a page, the ignored text of a script: `<svg><foreignObject><script src="a.js">import "./no.js"</script></foreignObject></svg>` [`./no.js`].

### Gaps that could hurt, for the owner to decide
Each was seen, and each looks deliberate.

Things that go live:
- **A rule that names an asset no longer covers it.** With `<Files "talk.mp4">` and `Require valid-user` in `.htaccess`, pages now link to `talk.73cb3858a687a849.mp4`, which that doesn't protect. Likewise for a `Disallow` in robots.txt, and the selector `img[src$="logo.png"]`. The only note is about the plain copy, and `--keep` doesn't help.
- **A file hidden by `chmod o-r` (640), or in a folder closed by `chmod go-x` (744), goes live** as 644, in a folder that's 755.
- `.git-credentials`, `.npmrc`, `.jj/` and `.bzr/` go live. The last two can hold the history of skipped files.

Releases that succeed, but leave a page broken:
- **Common tools compute their scripts' names,** so those get no plain copy and no note. Rust's manuals lose `search.index/root1.95.0.js`, which their search loads, and RequireJS's `data-main="js/main"` loses `js/main.js`. `--keep` is the cure, but nothing says that it's needed.
- If a policy allows a rewritten `<script src>` by its `integrity` hash, you're told to change the `integrity`. Do just that, and the page goes live with the old hash in its policy.
- A mention in Windows-1252, such as `data-src="ann’s.jpg"`, gets no plain copy.
- `w.js.zst` goes live as it is beside the plain copy of `w.js`. A server that prefers it sends an import of `./lib.js`, which isn't published.

The output folder:
- **One run under `umask 077` leaves its files at 600 until they change.** A run under 022 says `unchanged`, and mends only the folders. A mode that's set on `current/site` is lost at the next release.
- Whatever holds `current/site` open, as a container's bind mount would, goes on seeing the old release, and then an empty folder after the next run.
- After `chmod -R a-w www/current`, one more release works. Later ones stop with `.sitestamp-spare: access is denied`, unless run as root.

Stops that are hard to understand:
- Replacing the folder `docs/`, which held a picture, with a file `docs` gives only `www/.sitestamp-spare/site/docs: it already exists`.
- `blog/vue.js.html` doesn't satisfy a link to `/blog/vue.js`, though by NOTES.md `give.html` satisfies one to `give`.
