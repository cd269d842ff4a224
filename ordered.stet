// A hash map and a hash set that remember their order, with moves beside other keys, renaming in
// place, and cursors that survive edits. A map can also keep a history, for undo and redo.

pub module

import format { Coded, Format, Levels, Reader }
import ./core/chain { Chain, Place, Slot, is_at, is_moved, landing, swapped }
import ./core/cursor_table { CursorId, CursorTable }
import ./core/peak { Peak }
import ./core/pin_table { Detached, Pin, PinId, PinTable }

part map, walking, placing, renaming, cursors, combining, set, proofs/trimming
part comparing, printing, saving, lending, versions
part undoable, undoable_edits, undoable_renaming, steps
part changes, pinning, change_model, proofs/reversing

// Why an edit was refused. A refused edit changes nothing.
pub type Refusal =
  | missing_key     // The key to move, rename or seek isn't there.
  | missing_anchor  // The key to go beside isn't there.
  | duplicate_key   // The new key is already there.

Refusal is Shown {
  fn text(self) -> Text {
    match self {
      :missing_key => "there's no such key"
      :missing_anchor => "there's no such key to go beside"
      :duplicate_key => "the key is already in use"
    }
  }
}
