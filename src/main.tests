// What the tests in scenes/ share. They run the real main on a simulated machine.
import server/scenarios { CommandResult, run_command }

// Runs the scene on a machine that has these files in site/.
pub fn with_site(files: [(Text, Text)], scene: fn()) {
  var on_disk: List<(Text, Text)> = [("site/.keep", "")]
  for (name, contents) in files { on_disk.push(("site/{name}", contents)) }
  scenarios.run(
    main,
    autostart: false,
    files: on_disk.map(file => (file.0[..], file.1.bytes)),
    scene,
  )
}

pub const water_site: List<(Text, Text)> = [
  ("tea.html", "<title>Tea</title><p>Green tea needs <em>cooler</em> water."),
  ("posts/bread.md", "# Bread\nFlour, water and salt. More water!"),
  ("posts/salt.txt", "Salt of the earth"),
  ("style.css", "water"),
  (".draft.md", "water"),
  (".git/notes.txt", "water"),
]

pub fn index_site(options: Str = "") {
  expect run_command("index site -o idx {options}").exit_code == 0
}

pub fn trouble(message: Str) -> CommandResult {
  CommandResult { exit_code: 2, stderr: "sitesearch: {message}\n" }
}

// The first line of each match, which has its name and any title.
pub fn pages_shown(result: CommandResult) -> List<Text> {
  result.stdout.lines().filter(line => not line.starts_with(" ")).map(line => "{line}")
}
