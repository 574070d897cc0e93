// Ways to read a reply.
import json
import server/scenarios { Reply }

// Returns a line for each item of a list in the reply. In the pattern, a word such as `$host.name`
// stands for that field. It has to be there unless the word ends in `?`, and then it may be "-".
pub fn lines_of(reply: Reply, list: Str, pattern: Str) -> List<Text> {
  body = json.parse(reply.body)
  body.at(list).items().map(item => pattern.words().map(word => fill_in(word, item)).join(" "))
}

fn fill_in(word: Str, item: json.Node) -> Text {
  path = word.strip_prefix("$") else return word
  var value = item
  for name in path.trim_suffix("?").split('.') { value = value.at(name) }
  if value.as_bool() is some(flag) { return "{flag}" }
  if word.ends_with("?") { value.opt_text() else "-" } else { value.text() }
}

pub fn places_of(report: Reply) -> List<Text> { lines_of(report, "people", "$name in $area") }

pub fn statuses_of(evacuation: Reply) -> List<Text> {
  lines_of(evacuation, "people", "$name $status in $area")
}

pub fn counts_of(evacuation: Reply) -> (Int, Int) {
  (evacuation.int_at("missing"), evacuation.int_at("safe"))
}

// `expected` is "ok", a door's reason, or an error's code or status.
pub fn expect_answer(reply: Reply, expected: Str) {
  match reply.status() {
    200 => {
      opens = expected is "allowed" | "way_out"
      expect reply.body == "\{\"open\":{opens},\"reason\":\"{expected}\",\"is_saved\":true}"
    }
    201 | 204 => expect expected == "ok"
    else => expect expected
      == if expected.to_int() is none { reply.text_at("error") } else { "{reply.status()}" }
  }
}
