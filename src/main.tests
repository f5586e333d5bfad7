// These tests run the real main on a simulated machine.
import server/scenarios {
  CommandResult, check_all_or_nothing, read_file, read_file_bytes, run_command, write_file,
}

fn with_site(scene: fn()) {
  scenarios.run(
    main,
    autostart: false,
    files: [
      ("site/tea.html", "<title>Tea</title><p>Green tea needs <em>cooler</em> water."),
      ("site/posts/bread.md", "# Bread\nFlour, water and salt. More water!"),
      ("site/posts/salt.txt", "Salt of the earth"),
      ("site/style.css", "water"),
      ("site/.draft.md", "water"),
      ("site/.git/notes.txt", "water"),
    ],
    scene,
  )
}

fn index_site(options: Str = "") {
  expect run_command("index site -o idx {options}").exit_code == 0
}

fn trouble(message: Str) -> CommandResult {
  CommandResult { exit_code: 2, stderr: "sitesearch: {message}\n" }
}

test "index takes the pages, and leaves out hidden and other files" with scenarios {
  with_site(() => {
    result = run_command("index site -o idx")
    saved = read_file_bytes("idx") else panic("the index was saved")
    expect result == CommandResult { stdout: "indexed 3 pages in {saved.size} bytes\n" }
    expect index_file.decode(saved).candidates(["water"])
      == Set<Text>.of(["tea.html", "posts/bread.md"])
  })
}

test "index refuses a bad share, a missing site, and to overwrite a page" with scenarios {
  with_site(() => {
    for share in ["-1", "100.01", "0.001", "ten"] {
      result = run_command("index site -o idx --share {share}")
      expect result.exit_code == 2 and result.stderr.contains("--share")
    }

    expect run_command("index nowhere -o idx") == trouble(`"nowhere": no such file or folder`)
    expect run_command("index site -o site/posts/salt.txt").exit_code == 2
    expect read_file("site/posts/salt.txt") == "Salt of the earth" and read_file("idx") is none
  })
}

test "whatever fails, the index is the old one or the new one" with scenarios {
  with_site(() => {
    index_site()
    write_file("site/new.txt", "new")
    check_all_or_nothing("index site -o idx")
  })
}

test "search shows the pages that hold every word, best first" with scenarios {
  with_site(() => {
    index_site()
    expect run_command("search site idx water") == CommandResult {
      stdout: "posts/bread.md: Bread\n  Flour, [water] and salt. More [water]!\n"
        + "tea.html: Tea\n  Green tea needs cooler [water].\n",
      stderr: "2 matches; 2 candidates, 0 false\n",
    }

    expect run_command("search site idx SALT 'the earth'").stdout
      == "posts/salt.txt\n  [Salt] of [the] [earth]\n"
    expect run_command("search site idx salt tea")
      == CommandResult { exit_code: 1, stderr: "0 matches; 0 candidates, 0 false\n" }
  })
}

test "search refuses an empty search, and a missing or bad index" with scenarios {
  with_site(() => {
    expect run_command("search site idx tea") == trouble(`"idx": no such file or folder`)
    expect run_command("search site site/tea.html tea")
      == trouble(`"site/tea.html": this isn't an index`)
    index_site()
    expect run_command("search site idx").exit_code == 2
    expect run_command("search site idx ...").stderr.contains("a search needs a letter or a digit")
    saved = read_file_bytes("idx") else panic("the index was saved")
    write_file("idx", saved[..saved.size - 1])
    expect run_command("search site idx tea")
      == trouble(`"idx": the index is damaged, so build it again`)
  })
}

test "a page can't send control characters to the terminal" with scenarios {
  with_site(() => {
    write_file("site/odd\n.html", "<title>\u{1b}c</title>odd\n\u{1b}c")
    index_site()
    expect run_command("search site idx odd").stdout
      == "odd\u{fffd}.html: \u{fffd}c\n  [odd] \u{fffd}c\n"
  })
}
