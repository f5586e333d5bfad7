test "the title is kept apart from the body" {
  page = Page.parse(:html, "<title> Tea &amp; cake </title><p>Recipes")
  expect page.title == "Tea & cake" and page.body.trim() == "Recipes"
  expect Page.parse(:plain, "# Tea\r\n<b>") == Page { title: "Tea", body: "<b>" }
  expect Page.parse(:plain, "Tea\n# Cake") == Page { title: "", body: "Tea\n# Cake" }
}

test "only Markdown has front matter" {
  expect Page.parse(each(:plain, :html), "---\ntitle: Tea\n---\n").title == ""
}
