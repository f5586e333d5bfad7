test kind_of {
  "index.html"     => :html
  "old/PAGE.HTM"   => :html
  "notes.md"       => :markdown
  "a.Markdown"     => :markdown
  "a.b/readme.txt" => :plain
  "a.html/logo"    => none
  "style.css"      => none
  "html"           => none
}
