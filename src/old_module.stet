// The older C module in legacy/, in its own terms. old_module.c answers the port.

// Pages are numbered from 1, and 0 is a blank.
pub data OldSide { left: Size, right: Size, is_rotated: Bool }
pub data OldSheet { front: OldSide, back: OldSide }

pub port OldModule {
  // Returns the outermost sheet first.
  assign(page_count: Size, is_long_edge: Bool) readonly -> List<OldSheet>
    guarded claim result.all(sheet => sheet.highest_page() <= page_count)
}

fn OldSheet.highest_page(self) -> Size {
  max(max(@front.left, @front.right), max(@back.left, @back.right))
}
