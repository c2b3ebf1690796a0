// Finds the properties that decide whether an element can be seen, wherever the file sets them.
import html { Tag, Token }
import html/css_syntax { cut_outside, split_outside }

pub type Property = display | visibility | opacity | fill | stroke

type Declaration { property: Property, value: Text, is_important: Bool }

// A selector such as `g.layer#top`. Without a name, it's for any element.
type Selector { name: Text?, ids: List<Text> = [], classes: List<Text> = [] }

// The rules in a file's <style> elements, with the strongest last. A file may have a class for each
// of thousands of shapes, so `by_key` has the positions of the rules under each selector's key.
pub type Styles { rules: List<(Selector, Declaration)>, by_key: Map<Text, List<Size>> }

pub fn Styles.new(tokens: [Token]) -> Styles {
  rules = sheets_in(tokens)
    .flat_map(css => rules_in(css_syntax.strip_comments(css)))
    .sorted_by(rule => rule.0.strength())
  var by_key = Map<Text, List<Size>>()
  for position, rule in rules { by_key.get_or_insert(rule.0.key(), []).push(position) }
  Styles { rules, by_key }
}

// The text of each <style> element. They're kept apart, since one may leave a rule open.
fn sheets_in(tokens: [Token]) -> List<Text> {
  // There's an entry for each open element, which is the number of its sheet if it has one.
  var open = List<Size?>(), sheets = List<Text>()
  for token in tokens {
    match token {
      :start(tag) if tag.is_self_closing => {}
      :start(tag) if is_screen_style(tag) => {
        open.push(sheets.size)
        sheets.push("")
      }
      :start(_) => open.push(none)
      :end(_) => _ = open.pop()
      :text(text) => if open.last() is some(some(sheet)) { sheets[sheet].add(text) }
      :comment(_) => {}
    }
  }

  sheets
}

fn is_screen_style(tag: Tag) -> Bool {
  tag.name == "style"
    and css_syntax.evaluate_media(tag.get("media") else "all", (_, _) => none) == true
}

// An element's own value, in lower case. Its style overrides the rules, and they override its
// attribute, except that what's important overrides all that isn't.
pub fn Styles.value(self, tag: Tag, property: Property) -> Text? {
  positions = keys_of(tag).flat_map(key => copy (@by_key.get(key) else return [])).sorted()
  from_rules = positions.filter(at => @rules[at].0.matches(tag)).map(at => copy @rules[at].1)
  own = declarations_in(css_syntax.strip_comments(tag.get("style") else ""))
  all = (from_rules + own).filter(each_one => each_one.property == property)
  if (all.last_where(each_one => each_one.is_important) else all.last()) is some(winner) {
    return winner.value
  }

  tag.get(property.name).map(value => value.trim().lower_ascii())
}

// Whether an element's fill and stroke are anything but none, and whether it and the groups around
// it all have an opacity above 0. The defaults are a browser's.
pub data Paint { has_fill: Bool = true, has_stroke: Bool = false, has_opacity: Bool = true }

// The paint of an element that's inside a group with this paint.
pub fn Paint.inside(self, tag: Tag, styles: Styles) -> Paint {
  opacity = styles.value(tag, :opacity)?.trim_suffix("%").to_float() else 1.0
  Paint {
    has_fill: is_paint(styles.value(tag, :fill), @has_fill, initially: Paint {}.has_fill),
    has_stroke: is_paint(styles.value(tag, :stroke), @has_stroke, initially: Paint {}.has_stroke),
    has_opacity: @has_opacity and opacity > 0.0,
  }
}

fn is_paint(value: Text?, inherited: Bool, initially: Bool) -> Bool {
  match value else "" {
    "none" => false
    "" | "inherit" | "unset" | "revert" => inherited
    "initial" => initially
    else => true
  }
}

const rule_start = ascii_set("\{;")
const rule_end = ascii_set("}")

// What's inside an at-rule, such as @media, is skipped along with it.
fn rules_in(css: Str) -> List<(Selector, Declaration)> {
  var rules = List<(Selector, Declaration)>(), rest = css
  while cut_outside(rest, rule_start) is (selectors, some(after)) {
    decreases rest.size

    if rest[selectors.size] == ';' {
      rest = after
      continue
    }

    (body, next) = cut_outside(after, rule_end)
    for selector in split_outside(unmarked(selectors), ",")
        .filter_map(text => read_selector(text)) {
      for declaration in declarations_in(body) { rules.push((copy selector, copy declaration)) }
    }

    rest = next else ""
  }

  rules
}

// CSS skips the marks of an HTML comment between its rules, and reads what's inside them.
fn unmarked(selectors: Str) -> Str {
  var rest = selectors.trim_start()
  while (rest.strip_prefix("<!--") else rest.strip_prefix("-->")) is some(after) {
    decreases rest.size

    rest = after.trim_start()
  }

  rest
}

fn declarations_in(css: Str) -> List<Declaration> {
  split_outside(css.lower_ascii(), ";").filter_map(text => {
    (name, some(rest)) = text.cut(':') else return none
    (value, mark) = rest.cut('!')
    if value.is_blank() { return none }
    Declaration {
      property: try Property.from_name(name.trim()),
      value: value.trim(),
      is_important: mark is not none,
    }
  })
}

// Returns none for a selector that asks about anything but the element's name, id and classes.
fn read_selector(text: Str) -> Selector? {
  plain = text.trim_prefix("*")
  if text.is_empty() or not plain.bytes.all(c => css_syntax.is_ident_byte(c) or c is '.' | '#') {
    return none
  }

  var selector = Selector { name: none }
  for part in plain.replace(".", " .").replace("#", " #").words() {
    if part.strip_prefix(".") is some(class) {
      selector.classes.push(class)
    } else if part.strip_prefix("#") is some(id) {
      selector.ids.push(id)
    } else {
      selector.name = part.lower_ascii()
    }
  }

  selector
}

fn Selector.strength(self) -> (Size, Size, Bool) { (@ids.size, @classes.size, @name is not none) }

// An id or a class that an element must have to match, or else "".
fn Selector.key(self) -> Text { @ids.first() else @classes.first() else "" }

fn keys_of(tag: Tag) -> List<Str> {
  ["", tag.get("id") else ""] + (tag.get("class") else "").words().list()
}

fn Selector.matches(self, tag: Tag) -> Bool {
  (@name is none or @name == tag.name)
    and @ids.all(id => tag.get("id") == id)
    and @classes.all(class => (tag.get("class") else "").words().has(class))
}
