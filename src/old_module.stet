// The old version, which is the C module in legacy/. old_module.c answers the port.
import ./paper { Flip, Panel, PrintJob, Sheet, Side }

// Pages are numbered from 1, and 0 is a blank.
pub data OldSide { left: Size, right: Size, is_rotated: Bool }
pub data OldSheet { front: OldSide, back: OldSide }

pub port OldModule {
  // Returns the outermost sheet first.
  assign(page_count: Size, is_long_edge: Bool) readonly -> List<OldSheet>
    guarded claim result.all(sheet => sheet.highest_page() <= page_count)
}

fn OldSheet.highest_page(self) -> Size {
  max(max(@front.left, @front.right), max(@back.left, @back.right))
}

fn to_panel(number: Size, is_rotated: Bool) -> Panel {
  if number == 0 { return :blank }
  if is_rotated { :upside_down(number - 1) } else { :upright(number - 1) }
}

fn OldSide.to_side(self) -> Side {
  Side { left: to_panel(@left, @is_rotated), right: to_panel(@right, @is_rotated) }
}

// The old version knows nothing of covers, facing pages or loose sheets.
pub fn impose(page_count: Size, flip: Flip) -> PrintJob {
  assigned = OldModule.assign(page_count, is_long_edge: flip == :long_edge)
  PrintJob {
    sheets: assigned.map(sheet => Sheet {
      front: sheet.front.to_side(),
      back: sheet.back.to_side(),
    }),
  }
}
