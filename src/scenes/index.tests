// Building an index, and what it may replace.
import file_details
import system
import server/scenarios {
  CommandResult, check_all_or_nothing, check_concurrent, main_host, read_file, read_file_bytes,
  run_command, write_file,
}
import /src/index_file
import /src/main { index_site, trouble, water_site, with_site }

test "index takes the pages, and leaves out hidden and other files" with scenarios {
  with_site(water_site, () => {
    result = run_command("index site -o idx")
    saved = read_file_bytes("idx") else panic("the index was saved")
    expect result == CommandResult { stdout: "indexed 3 pages in {saved.size} bytes\n" }
    expect index_file.decode(saved).candidates(["water"])
      == Set<Text>.of(["tea.html", "posts/bread.md"])
  })
}

test "index refuses a bad share, a missing site, and to overwrite another file" with scenarios {
  with_site(water_site, () => {
    for share in ["-1", "100.01", "0.001", "ten"] {
      result = run_command("index site -o idx --share {share}")
      expect result.exit_code == 2 and result.stderr.contains("--share")
    }

    expect run_command("index nowhere -o idx") == trouble(`"nowhere": no such file or folder`)
    expect run_command("index site -o site/posts/salt.txt").exit_code == 2
    expect run_command("index site -o site/style.css")
      == trouble("--out would replace a file that isn't an index")
    expect read_file("site/posts/salt.txt") == "Salt of the earth" and read_file("idx") is none
  })
}

test "a script that runs sitesearch isn't taken for an index" with scenarios {
  with_site(water_site, () => {
    script = "sitesearch index site -o idx\n"
    write_file("reindex.sh", script)
    expect run_command("index site -o reindex.sh")
      == trouble("--out would replace a file that isn't an index")
    expect read_file("reindex.sh") == script
    expect run_command("search site reindex.sh tea") == trouble(`"reindex.sh": this isn't an index`)
  })
}

test "a build replaces no other file, however much of it is like an index" (
  shared: u8,
  ending: Text,
) with scenarios {
  with_site(water_site, () => {
    index_site()
    saved = read_file_bytes("idx") else panic("the index was saved")
    start = saved[..Int(shared) % "sitesearch index 4 unicode ".size]
    other = concat([start, "-", ending])
    write_file("other", other)
    expect run_command("index site -o other").exit_code == 2
    expect read_file_bytes("other") == other
  })
}

test "a build replaces an empty file, a damaged index and one of another version" with scenarios {
  with_site(water_site, () => {
    index_site()
    saved = read_file_bytes("idx") else panic("the index was saved")
    for before in [[], copy saved[..40], copy "sitesearch index 10 unicode 99.0.0\n".bytes] {
      write_file("idx", before)
      index_site()
      expect read_file_bytes("idx") == saved
    }
  })
}

test "through a link, a build only replaces an index" with scenarios {
  with_site(water_site, () => {
    index_site("--share 50")
    write_file("site/empty.md", "")
    target = each("idx", "site/empty.md", "site/tea.html", "site/missing.md")
    main_host().edit_disk(disk => {
      with Fs, Disk, FileInfo, FileControl = edit disk {
        file_details.make_symlink(system.any_path(target), "link")
      }
    })

    before = read_file_bytes(target)
    expect run_command("index site -o link").exit_code == if target == "idx" { 0 } else { 2 }
    expect (read_file_bytes(target) == before) == (target != "idx")
  })
}

test "whatever fails, the index is the old one or the new one" with scenarios {
  with_site(water_site, () => {
    index_site()
    write_file("site/new.txt", "new")
    check_all_or_nothing("index site -o idx")
  })
}

test "a search that overlaps a build uses the old index or the new one" with scenarios {
  with_site(water_site, () => {
    index_site()
    write_file("site/new.txt", "water")
    check_concurrent("search site idx water", "index site -o idx --share 100")
    check_concurrent("index site -o idx", "search site idx water")
  })
}

test "a page or folder that can't be read fails the command, with no partial answer"
    with scenarios {
  with_site(water_site, () => {
    index_site()
    saved = read_file_bytes("idx")

    // The fake disk also denies a look at the entry, so it's listing the site that fails.
    denied = each("site/tea.html", "site/posts")
    main_host().edit_disk(disk => disk.denied = [denied])
    for command in ["search site idx water", "index site -o idx --share 100"] {
      expect run_command(command) == trouble(`"site": access is denied`)
    }

    expect read_file_bytes("idx") == saved
  })
}
