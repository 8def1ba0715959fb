// Printed sheets, and what a reader sees once they are nested and folded. Both versions are judged
// by this fold, so it shares no code with the way that either one assigns its pages.

// The room for one page on the paper. A page is named by its index in the order, from 0.
pub type Panel = blank | upright(Size) | upside_down(Size)

// One side of a sheet, as it is sent to the printer.
pub data Side { left: Panel, right: Panel }

// A landscape sheet, which is folded down the middle with its front outward.
pub data Sheet { front: Side, back: Side }

// A portrait half sheet, which is laid unfolded in the center of the booklet.
pub data LooseSheet { front: Panel, back: Panel }

// The outermost sheet comes first.
pub data PrintJob { sheets: List<Sheet>, loose_sheet: LooseSheet? = none }

// The edge that the printer turns the paper over to print the back.
pub type Flip = short_edge | long_edge

fn Panel.turned_around(self) -> Panel {
  match self {
    :blank => :blank
    :upright(page) => :upside_down(page)
    :upside_down(page) => :upright(page)
  }
}

// A reader turns paper over its vertical edge, which is a landscape sheet's short one. If the
// printer used the other edge, the reader finds the whole back turned around.
fn Sheet.back_as_read(self, flip: Flip) -> Side {
  match flip {
    :short_edge => @back
    :long_edge => Side { left: @back.right.turned_around(), right: @back.left.turned_around() }
  }
}

// A portrait sheet's vertical edge is its long one.
fn LooseSheet.back_as_read(self, flip: Flip) -> Panel {
  match flip {
    :short_edge => @back.turned_around()
    :long_edge => @back
  }
}

// Returns the panels as a reader meets them: going in to the center, and then out again.
pub fn PrintJob.fold(self, flip: Flip) -> List<Panel> {
  var booklet = List<Panel>()
  for sheet in @sheets {
    booklet.push(sheet.front.right)
    booklet.push(sheet.back_as_read(flip).left)
  }

  if @loose_sheet is some(loose) {
    booklet.push(loose.front)
    booklet.push(loose.back_as_read(flip))
  }

  for sheet in reverse @sheets {
    booklet.push(sheet.back_as_read(flip).right)
    booklet.push(sheet.front.left)
  }

  booklet
}
