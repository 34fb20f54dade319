// The names that a team or an experiment may be given.
import json
import random
import server/scenarios { Reply }
import ../helpers { pick }
import ../main { with_server }
import ./crew { Crew, looks_json, new_crew }
import ./replies { is_refused }

with scenarios

// Asks for a team and then an experiment with this name.
fn Crew.try_naming(self, name: Str) -> List<Reply> {
  [
    @analyst.post("/teams", json.object().put("name", name).put("granted", 1).finish()),
    @post_experiment(name, looks_json([1])),
  ]
}

// If the name is fit, both are made and keep it as it is. Otherwise both are refused, and nothing
// is made or spent.
fn Crew.expect_naming(self, name: Str, is_fit: Bool) {
  lists: List<Text> = ["/teams", "{@path}/experiments"]
  before = lists.map(list => @analyst.get(list).body)
  for i, reply in @try_naming(name) {
    if is_fit {
      expect @analyst.get("{lists[i]}/{reply.text_at("id")}").text_at("name") == name
    } else {
      expect is_refused(reply, "bad_request", "name") and @analyst.get(lists[i]).body == before[i]
    }
  }
}

test "a new name can't be blank or have a control character, and any other is kept as it is" {
  with_server(() => {
    red = new_crew("red")
    for name in [" ", "\u{a0}", "a\nb", "a\u{0}b", "\u{1b}[2J"] { red.expect_naming(name, false) }
    expect red.budget() == 100_000
    for name in [" a ", "Größe 🙂"] { red.expect_naming(name, true) }
  })
}

test "a name is taken just when it has more than white space, and no control character" {
  var rng = random.new(each(0..4))
  spaces: List<Text> = [" ", "\u{a0}", "\u{1680}", "\u{2003}", "\u{2028}", "\u{202f}", "\u{3000}"]
  controls: List<Text> = [
    "\u{0}",
    "\t",
    "\n",
    "\r",
    "\u{1f}",
    "\u{7f}",
    "\u{80}",
    "\u{85}",
    "\u{9f}",
  ]
  others: List<Text> = [
    "!",
    "~",
    "\u{a1}",
    "\u{ad}",
    "e\u{301}",
    "\u{200b}",
    "\u{202e}",
    "\u{feff}",
    "🙂",
  ]
  with_server(() => {
    red = new_crew("red")
    for _ in 0..40 {
      parts = List.filled_by(rng.below(4), _ => pick(edit rng, pick(edit rng, [
        spaces,
        spaces,
        controls,
        others,
        others,
      ])))
      is_fit = parts.any(part => others.has(part)) and not parts.any(part => controls.has(part))
      red.expect_naming(parts.join(""), is_fit)
    }
  })
}

test "a name that's empty or too long is told the limit" {
  with_server(() => {
    (red, name) = (new_crew("red"), each("", "é".repeat(201)))
    for reply in red.try_naming(name) {
      expect is_refused(reply, "bad_request", "name")
      expect reply.text_at("message") == "name: must have 1 to 200 characters"
    }

    expect red.budget() == 100_000
  })
}
