// A .env, and files that others may not read. src/site.tests tries every mode.
import file_details
import server/scenarios { write_file }
import /src/main { refusal, release, tree_at, with_files, with_site }

test "a .env and a private folder stop the release, along with any missing file" with scenarios {
  with_site(() => {
    _ = release()
    before = tree_at("out/current")
    write_file("site/.env", "KEY=1")
    write_file("site/private/donors.csv", "Ann")
    write_file("site/private/gifts.csv", "5")
    write_file("site/thanks.html", "<a href=private/gifts.csv><img src=gone.png>")
    file_details.chmod("site/.env", 0o600)
    file_details.chmod("site/private", 0o700)
    stderr = """
      sitestamp: .env: is a .env file, which may hold secrets. Leave it out with --skip, or move it out of the site
      sitestamp: private: is private, as neither its group nor others may read it. Leave it out with --skip, move it out of the site, or make it readable
      sitestamp: thanks.html:1: refers to "gone.png", but the site has nothing at /gone.png
      sitestamp: nothing was released

      """

    expect refusal() == stderr
    expect tree_at("out/current") == before

    _ = release("--skip .env --skip private --skip thanks.html")
    expect tree_at("out/current") == before
  })
}

test "a private file stops the release of a site that others may only enter" with scenarios {
  with_files([("index.html", "Give\n")], () => {
    file_details.chmod("site", each(0o711, 0o710, 0o701))
    _ = release()
    before = tree_at("out/current")
    write_file("site/donors.csv", "Ann")
    file_details.chmod("site/donors.csv", 0o600)
    expect refusal().starts_with("sitestamp: donors.csv: is private")
    expect tree_at("out/current") == before
  })
}
