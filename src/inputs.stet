// Reads the files that a run is given.
import error
import io
import json { Json }
import system

// Reads a file that has a JSON object on each line. A misspelled field is an error, since a
// document that lost its dependencies that way would be sent too soon.
pub fn read_lines<T: Json + Owned>(path: Path) -> List<T> {
  var items = List<T>(), line_number = 0
  io.reader(path).each_line(f: line => {
    line_number += 1
    if line.trim().is_empty() { return }
    items.push(json.decode_strict<T>(line) catch e {
      // The decoder saw only this line, so its own position would always say "line 1".
      reason = "{e}".replace("line 1: ", "")
      fail error.other("{path}: line {line_number}: {system.unquoted_line(reason)}")
    })
  })

  items
}
