// These tests run the real main on a simulated machine.
import server/scenarios {
  CommandResult, check_all_or_nothing, read_file, read_file_bytes, run_command, write_file,
}

fn with_site(scene: fn()) {
  scenarios.run(
    main,
    autostart: false,
    files: [
      ("site/tea.html", "<title>Tea</title><p>Green tea needs <em>cooler</em> water."),
      ("site/posts/bread.md", "# Bread\nFlour, water and salt. More water!"),
      ("site/posts/salt.txt", "Salt of the earth"),
      ("site/style.css", "water"),
      ("site/.draft.md", "water"),
      ("site/.git/notes.txt", "water"),
    ],
    scene,
  )
}

fn index_site(options: Str = "") {
  expect run_command("index site -o idx {options}").exit_code == 0
}

fn trouble(message: Str) -> CommandResult {
  CommandResult { exit_code: 2, stderr: "sitesearch: {message}\n" }
}

test "index takes the pages, and leaves out hidden and other files" with scenarios {
  with_site(() => {
    result = run_command("index site -o idx")
    saved = read_file_bytes("idx") else panic("the index was saved")
    expect result == CommandResult { stdout: "indexed 3 pages in {saved.size} bytes\n" }
    expect index_file.decode(saved).candidates(["water"])
      == Set<Text>.of(["tea.html", "posts/bread.md"])
  })
}

test "index refuses a bad share, a missing site, and to overwrite a page" with scenarios {
  with_site(() => {
    for share in ["-1", "100.01", "0.001", "ten"] {
      result = run_command("index site -o idx --share {share}")
      expect result.exit_code == 2 and result.stderr.contains("--share")
    }

    expect run_command("index nowhere -o idx") == trouble(`"nowhere": no such file or folder`)
    expect run_command("index site -o site/posts/salt.txt").exit_code == 2
    expect read_file("site/posts/salt.txt") == "Salt of the earth" and read_file("idx") is none
  })
}

test "whatever fails, the index is the old one or the new one" with scenarios {
  with_site(() => {
    index_site()
    write_file("site/new.txt", "new")
    check_all_or_nothing("index site -o idx")
  })
}
