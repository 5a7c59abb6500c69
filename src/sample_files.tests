// The example files, and a way to change them that doesn't depend on how they're laid out.
import json

pub const example: Str = embed "../examples/bundesstrasse.json"
pub const four_stages: Str = embed "../examples/four_stages.json"

// A path is the names that lead to a field, as in "approaches.north.yellow". The value is JSON, or
// none to take the field out.
pub data Change { path: Text, value: Text? }

pub fn set<T: Shown>(path: Str, value: T) -> Change { Change { path, value: "{value}" } }

pub fn without(path: Str) -> Change { Change { path, value: none } }

pub fn changed(source: Str, changes: [Change]) -> Text {
  var file = json.parse(source).tree()
  for change in changes {
    var steps = change.path.split('.').map(step => Text(step))
    if steps is ["approaches" | "crossings", name, _, ..] {
      entries = file.at(steps[0]).items().list()
      at = entries.find_where(entry => entry.at("name").as_text() == name)
        else panic("the file has no such movement")
      steps[1] = "{at}"
    }

    path = steps.map(step => step[..])
    if change.value is some(value) {
      expect file.put_at(path, json.parse(value).tree())
    } else {
      expect file.remove_at(path) is not none
    }
  }

  file.json()
}

test "a change sets or removes just its own field, however the file is spaced" {
  source = `{ "approaches" : [{"name":"a", "x":1}, {"name":  "b", "x":1}], "y": 2 }`
  expect changed(source, [set("approaches.b.x", 2.5), set("z", "[3]"), without("y")])
    == `{"approaches":[{"name":"a","x":1},{"name":"b","x":2.5}],"z":[3]}`
}
