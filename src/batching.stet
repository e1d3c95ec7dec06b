// Sorts the pieces into batches that are cut alike, and gives each batch a mark.
import ./pieces { Cut, Kind, Piece }

// The pieces that are cut alike, and the mark to chalk on them.
pub data Batch { mark: Text, cut: Cut, pieces: List<Piece> }

// Counts A to Z, and then AA, AB and so on.
fn mark_for(index: Int) -> Text {
  letter = "{Char(u8('A' + index % 26))}"
  if index < 26 { letter } else { mark_for(index / 26 - 1) + letter }
}

pub fn batches_of(pieces: [Piece]) -> List<Batch> {
  // Each piece is counted once, with others that are cut just as it is.
  claim result.sum(batch => batch.pieces.size) == pieces.size
  claim every piece in pieces {
    any batch in result { batch.pieces.has(piece) }
  }

  claim every batch in result {
    batch.pieces == pieces.filter(piece => piece.cut == batch.cut)
  }

  groups = pieces.group_by(piece => piece.cut)
  var batches = List<Batch>()
  for cut, alike in groups {
    invariant every at, batch in batches {
      groups.entry_list()[at].key == batch.cut and groups.entry_list()[at].value == batch.pieces
    }

    batches.push(Batch { mark: mark_for(batches.size), cut, pieces: alike })
  }

  proof sum_by_groups(pieces, piece => piece.cut, groups, _ => 1)
  batches
}

fn mark_order(kind: Kind) -> Int {
  match kind {
    :rail(_) => 0
    :upright(_) => 1
    :brace(_, _, _) => 2
    :scroll(_, _) => 3
  }
}

// Like pieces share a mark across the leaves, and the left leaf's come first within each kind.
pub fn shared_batches(left: [Piece], right: [Piece]) -> List<Batch> {
  // Each piece of each leaf is counted once, with others that are cut just as it is.
  claim result.sum(batch => batch.pieces.size) == left.size + right.size
  claim every piece in left + right {
    any batch in result { batch.cut == piece.cut }
  }

  claim every batch in result {
    batch.pieces.size
      == left.count(piece => piece.cut == batch.cut) + right.count(piece => piece.cut == batch.cut)
  }

  batches_of((left + right).sorted_by(piece => mark_order(piece.cut.kind)))
}

// Returns each batch with only the pieces that are in this leaf.
pub fn batches_in_leaf(batches: [Batch], leaf: [Piece]) -> List<Batch> {
  claim every batch in result { batch.pieces == leaf.filter(piece => piece.cut == batch.cut) }

  claim every batch in batches {
    every piece in leaf {
      if piece.cut == batch.cut {
        any kept in result { kept.mark == batch.mark and kept.pieces.has(piece) }
      }
    }
  }

  groups = leaf.group_by(piece => piece.cut)
  batches.filter_map(batch => Batch {
    mark: batch.mark,
    cut: batch.cut,
    pieces: try groups.get(batch.cut),
  })
}

expect [0, 25, 26, 27, 701, 702].map(mark_for) == ["A", "Z", "AA", "AB", "ZZ", "AAA"]
