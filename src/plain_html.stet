// The plain reader of HTML. markup.stet has the quick version, which `Scanner` uses.
import ./pages { Page }
import ./tag_rules { is_ruby_reading, is_unseen_raw_text, word_end_at }
import ./tokens
import ./window { HeadingEdge }

// Where the text that comes next belongs. A reading is what ruby writes above a word.
type Place = body | title | reading

// An element whose contents don't count. `depth` of them are open, all with this name.
data Unseen { name: Text = "", depth: Size = 0 }

// The readings go after the rest of the body, so that they don't break up the words below them.
pub fn parse_html(source: Str) -> Page {
  var title = "", body = "", readings = "", place = Place.body
  var edges = List<HeadingEdge>(), unseen = Unseen {}
  tokens.each_token(source, token => match token {
    _ if unseen.depth > 0 => unseen.pass(token)
    :start(tag) if is_unseen(tag.name) => {
      if word_end_at(tag, is_start: true) is not none { body.push(' ') }
      unseen = Unseen { name: tag.name, depth: 1 }
    }
    :start(tag) if tag.name == "title" and tag.language is :html and title == "" => place = :title
    :start(tag) if is_ruby_reading(tag.name) => {
      readings.push(' ')
      place = :reading
    }
    :start(tag) | :end(tag) => {
      is_start = token is :start(_)
      word_end = word_end_at(tag, is_start)
      if word_end is some(:set_apart) or ends_reading(tag.name) { place = :body }
      if word_end is not none {
        if place is :reading { readings.push(' ') } else { body.push(' ') }
      }

      if is_heading(tag.name) { edges.push(HeadingEdge { at: body.size, is_start }) }
    }
    :text(text) => match place {
      :body => body.add(text)
      :title => title.add(text)
      :reading => readings.add(text)
    }
  })

  body.add(readings)
  Page { title: title.trim(), body, edges }
}

// A reading's end tag is optional, so what follows one or holds it ends it too.
fn ends_reading(tag_name: Str) -> Bool { is_ruby_reading(tag_name) or tag_name is "ruby" | "rb" }

fn is_heading(tag_name: Str) -> Bool { tag_name is "h1" | "h2" | "h3" | "h4" | "h5" | "h6" }

fn is_unseen(tag_name: Str) -> Bool { is_unseen_raw_text(tag_name) or tag_name == "template" }

fn Unseen.pass(edit self, token: tokens.Token) {
  match token {
    :start(tag) if tag.name == @name => @depth += 1
    :end(tag) if tag.name == @name => @depth -= 1
    else => {}
  }
}
