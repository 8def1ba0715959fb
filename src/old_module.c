// Answers the port in old_module.stet by calling the older module.
// files: legacy
// cc: -Ilegacy legacy/imposition.c
#include "imposition.h"
#include "stet.h"

static OldSide to_old_side(struct imposition_side side) {
  return (OldSide){.left = side.left, .right = side.right, .is_rotated = side.rotated};
}

static OldSheetList old_module_assign(int64_t page_count, bool is_long_edge) {
  OldSheetList sheets = {0};
  for (size_t index = 0; index < imposition_sheet_count(page_count); index++) {
    struct imposition_sheet assigned = imposition_assign(page_count, index, is_long_edge);
    OldSheet sheet = {.front = to_old_side(assigned.front), .back = to_old_side(assigned.back)};
    stet_push(&sheets, sheet);
  }
  return sheets;
}
