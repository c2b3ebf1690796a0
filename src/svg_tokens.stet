// Splits an SVG file into tags and text, as XML does. Like HTML, it forgives mistakes, and gives
// names in lower case.
import html { Token }

// The stretches of a file in which nothing is markup.
table Verbatim | opening: Str | closing: Str {
  cdata        | "<![CDATA["  | "]]>"
  comment      | "<!--"       | "-->"
  instruction  | "<?"         | "?>"
}

pub fn of(source: Str) -> List<Token> {
  var tokens = List<Token>(), rest = source
  while not rest.is_empty() {
    decreases rest.size

    // The file's declaration holds no >, so it can be forgiven for ending in just that.
    verbatim = Verbatim.all.first_where(kind => rest.starts_with(kind.opening))
    if verbatim is some(kind) and not rest.starts_with("<?xml ") {
      (inside, after) = rest[kind.opening.size..].cut_text(kind.closing)
      if kind is :cdata { tokens.push(:text(inside)) }
      rest = after else ""
    } else {
      // In HTML, a tag such as <p> or <title> changes how all that follows is read. A tokenizer
      // that reads just one token never comes to that.
      var reader = html.tokenizer(rest)
      tokens.push(reader.next() else break)
      rest = rest[reader.position..]
    }
  }

  tokens
}
