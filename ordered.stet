// A hash map that remembers the order of its entries.

pub module

import ./core/chain { Chain, Place, Slot, is_at }

part map, walking
