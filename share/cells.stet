// A cell of History is how a check stood at one candidate. There can be over a million, so each is
// sent as a small number.
import ./statuses { Status }

// `was_tested` says that the status comes from a result on this candidate, and wasn't carried to
// it. `was_edited` says that an edit outdated a result while this candidate was the newest.
pub data Cell { status: Status, was_reopened: Bool, was_edited: Bool, was_tested: Bool }

pub type PackedCell = Int where 0 <= it < 32

pub fn Cell.pack(self) -> PackedCell {
  claim unpack(result) == self

  Int(@status) * 8 + flag(@was_reopened, 4) + flag(@was_edited, 2) + flag(@was_tested, 1)
}

pub fn unpack(packed: PackedCell) -> Cell {
  Cell {
    status: Status.all[packed / 8],
    was_reopened: packed & 4 != 0,
    was_edited: packed & 2 != 0,
    was_tested: packed & 1 != 0,
  }
}

fn flag(is_set: Bool, bit: Int) -> Int {
  if is_set { bit } else { 0 }
}

test "a cell reads back as it was packed" (cell: Cell) { expect unpack(cell.pack()) == cell }
