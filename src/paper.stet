// Printed sheets, and what a reader sees once they are nested and folded. Both versions are judged
// by this fold, so it shares no code with the way that either one assigns its pages.

// The room for one page on the paper. A page is named by its index in the order, from 0.
pub type Panel = blank | upright(Size) | upside_down(Size)

// One side of a sheet, as it is sent to the printer.
pub data Side { left: Panel, right: Panel }

// A landscape sheet, which is folded down the middle with its front outward.
pub data Sheet { front: Side, back: Side }

// A portrait half sheet, which is laid unfolded in the center of the booklet.
pub data LooseSheet { front: Panel, back: Panel }

// The outermost sheet comes first.
pub data PrintJob { sheets: List<Sheet>, loose_sheet: LooseSheet? = none }

// The edge that the printer turns the paper over to print the back.
pub type Flip = short_edge | long_edge

pub fn Panel.page(self) -> Size? {
  match self {
    :blank => none
    :upright(page) | :upside_down(page) => page
  }
}

fn Panel.turned_around(self) -> Panel {
  match self {
    :blank => :blank
    :upright(page) => :upside_down(page)
    :upside_down(page) => :upright(page)
  }
}

// A reader turns paper over its vertical edge, which is a landscape sheet's short one. If the
// printer used the other edge, the reader finds the whole back turned around.
fn Sheet.back_as_read(self, flip: Flip) -> Side {
  match flip {
    :short_edge => @back
    :long_edge => Side { left: @back.right.turned_around(), right: @back.left.turned_around() }
  }
}

// A portrait sheet's vertical edge is its long one.
fn LooseSheet.back_as_read(self, flip: Flip) -> Panel {
  match flip {
    :short_edge => @back.turned_around()
    :long_edge => @back
  }
}

pub fn PrintJob.panel_count(self) -> Int {
  4 * @sheets.size + if @loose_sheet is none { 0 } else { 2 }
}

// A reader passes one leaf of each sheet on the way in to the center, then the loose sheet, and
// then each sheet's other leaf on the way out.
fn PrintJob.panel_at(self, position: Size, flip: Flip) -> Panel {
  leaf = position / 2
  is_leaf_front = position % 2 == 0
  if leaf < @sheets.size {
    sheet = @sheets[leaf]
    return if is_leaf_front { sheet.front.right } else { sheet.back_as_read(flip).left }
  }

  if leaf == @sheets.size and @loose_sheet is some(loose) {
    return if is_leaf_front { loose.front } else { loose.back_as_read(flip) }
  }

  sheet = @sheets[@panel_count() / 2 - 1 - leaf]
  if is_leaf_front { sheet.back_as_read(flip).right } else { sheet.front.left }
}

// Returns the panels in the order that a reader meets them.
pub fn PrintJob.fold(self, flip: Flip) -> List<Panel> {
  List.filled_by(@panel_count(), position => @panel_at(position, flip))
}
