// Lays out the tables that the commands print.
pub module

import unicode
import model/frames { Axis, Offset }
import model/ledger { Ledger }

pub data UnknownFrame { name: Text }

// Lists the committed offsets, or one frame's offset with its limits.
pub fn show(state: Ledger, only: Text?) -> Text fails UnknownFrame {
  var rows = [heading(["frame"])].list()
  if only is some(name) {
    frame = state.frames.get(name) else fail UnknownFrame { name }
    rows.push(row([name], frame.offset))
    rows.push(row(["low limit"], frame.limits.low))
    rows.push(row(["high limit"], frame.limits.high))
  } else {
    for name in state.frames.keys().sorted() { rows.push(row([name], state.frames[name].offset)) }
  }

  lay_out(rows)
}

fn heading(labels: [Text]) -> List<Text> { copy labels + Axis.all.map(axis => "{axis.name}") }

fn row(labels: [Text], offset: Offset) -> List<Text> {
  copy labels + Axis.all.map(axis => "{offset.on(axis)}")
}

// The first row is the heading. Each row has its labels, and then a number for each axis.
fn lay_out(rows: [List<Text>]) -> Text {
  labels = List.filled(rows[0].size - Axis.all.size, unicode.Align.left)
  unicode.format_table(rows, labels + List.filled(Axis.all.size, unicode.Align.right))
}
