# Notes

## Rules that must always hold
1. A published asset name never means different bytes, however many releases later.
2. A change renames exactly the assets that depend on it. Every other asset keeps its name.
3. A reference to a missing local file stops the release.
4. A visitor who loaded a page of the previous release can still get all of its assets.
5. Visitors see the whole old release or the whole new one, whatever goes wrong meanwhile.
6. My files come out as I wrote them, apart from the checksums in their references, and my own copy of the site is never touched.
