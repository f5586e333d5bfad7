// Whether a memo that's made for one spelling is then found for the other.
fn is_found(remembered: Str, text: Str, sought: Str) -> Bool {
  var known = Memos()
  known.remember(remembered.pad_end(16), remembered.size, text)
  known.find(sought.pad_end(16), sought.size) is not none
}

test is_found {
  "<p>", " ", "<p>"                => true
  "<p>", " ", "</p>"               => false
  "<p>", " ", "<pre>"              => false
  "<section>", " ", "<section>"    => true
  "<section>", " ", "<sections>"   => false
  "<fieldset>", " ", "<fieldsets>" => false
  "&eacute;", "é", "&eacute;"      => true
  "&nvlt;", "<\u{20d2}", "&nvlt;"  => true
  "&acE;", "∾\u{333}", "&acE;"     => false
}
