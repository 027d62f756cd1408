// The text in a box of several rows is one label, unless it starts again with the field's name.
import ./arithmetic { EarlierFields }
import ./box_label { max_name_chars, read_box_label }
import ./brackets { depth_after }
import ./names { key_of }

// The text of one row or open border, or of several if a note runs on through them. Its key is
// that of what it adds to the name.
data Piece { text: Text, key: Text }

// Returns the labels in a box, given the text of each of its rows and open borders.
pub fn labels_in(rows: [Text], earlier: EarlierFields) -> List<Text> {
  texts = with_whole_notes(rows)
  if texts.size == 1 { return texts }

  pieces = texts.map(text => Piece { text, key: key_in(text, earlier) })
  var labels: List<List<Text>> = [[]], name = "", repeat_end = 0
  for at, piece in pieces {
    if at >= repeat_end {
      if repeat_size(pieces[at..], name) is some(size) {
        labels.push([])
        repeat_end = at + size
      } else {
        name.add(piece.key)
      }
    }

    labels[labels.size - 1].push(piece.text)
  }

  labels.map(parts => parts.join(" "))
}

// Joins the rows that a note runs on through.
fn with_whole_notes(rows: [Text]) -> List<Text> {
  var texts = List<Text>(), depth = 0
  for row in rows {
    if depth > 0 { texts[texts.size - 1].add(" {row}") } else { texts.push(row) }
    depth = depth_after(row, depth)
  }

  texts
}

// A piece that can't be read alone repeats nothing, and any fault is found in the whole label.
fn key_in(text: Str, earlier: EarlierFields) -> Text {
  label = read_box_label(text, earlier) catch _ { return key_of(text) }
  if label.is_named_by_note { "" } else { key_of(label.name) }
}

// If the first pieces spell all of this name, returns how many they are.
fn repeat_size(pieces: [Piece], name: Str) -> Size? {
  // A longer name is refused anyway, and would be slow to look for. A character has up to 4 bytes.
  if pieces[0].key.is_empty() or name.size > 4 * max_name_chars { return none }
  var rest = name
  for at, piece in pieces {
    rest = try rest.strip_prefix(piece.key)
    if rest.is_empty() { return at + 1 }
  }

  none
}
