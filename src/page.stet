// What's printed in reply to a line, and the small helpers that word it.
import unicode/wrapping
import ./cast { Body, Head, Pair }

const width = 78

pub type Page { pub readonly lines: List<Text> = [] }

pub fn Page.new() -> Page { Page {} }

// A paragraph may begin with a name such as "the Colonel", so it's given its capital here.
pub fn Page.say(edit self, paragraph: Str) { @lines.append(wrap(capitalized(paragraph), width)) }

// A line of dialogue, set as in a play.
pub fn Page.quote(edit self, speaker: Str, words: Str) {
  @hang("    ", "      ", "{speaker.upper_ascii()}: {words}")
}

pub fn Page.bullet(edit self, text: Str) { @hang("  * ", "    ", capitalized(text)) }

fn Page.hang(edit self, first_margin: Str, margin: Str, text: Str) {
  for at, line in wrap(text, width - margin.size) {
    @lines.push((if at == 0 { first_margin } else { margin }) + line)
  }
}

// A row of a table, which keeps its spacing.
pub fn Page.row(edit self, row: Str) { @lines.push("  {row.trim_end()}") }

// Text that's laid out already.
pub fn Page.paste(edit self, text: Str) {
  for line in text.lines() { @lines.push(line) }
}

pub fn Page.gap(edit self) {
  if @lines.last() is some(last) and not last.is_empty() { @lines.push("") }
}

fn wrap(text: Str, columns: Int) -> List<Text> {
  wrapping.at_spaces(text, F64(columns), word => F64(word.char_count()))
}

pub fn capitalized(text: Str) -> Text {
  initial = text.first_bytes(1)
  initial.upper_ascii() + text[initial.size..]
}

pub fn listed(phrases: [Text]) -> Text {
  match phrases {
    [] => "nothing"
    [only] => only
    [.., last] => "{phrases[..phrases.size - 1].join(", ")} and {last}"
  }
}

pub fn short_name(head: Head) -> Text { capitalized(head.name) }
pub fn head_name(head: Head) -> Text { "{head.title}'s head" }
pub fn body_name(body: Body) -> Text { "{body.owner.title}'s body" }

pub fn pair_name(pair: Pair) -> Text {
  if pair.is_matched() { return pair.head.title }
  "{short_name(pair.head)}-on-{short_name(pair.body.owner)}"
}

expect listed(["a", "b", "c"]) == "a, b and c"
expect pair_name(Pair { head: :cook, body: :colonel }) == "Cook-on-Colonel"
