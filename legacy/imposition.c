#include "imposition.h"

size_t imposition_sheet_count(size_t pages) { return pages / 4 + (pages % 4 != 0); }

/* All the padding follows the last page, which pushes the back cover inside. Leave that as it is:
   this module is what the new version is compared with. */
static size_t page_or_blank(size_t pages, size_t position) {
  return position <= pages ? position : IMPOSITION_BLANK;
}

struct imposition_sheet imposition_assign(size_t pages, size_t index, int long_edge) {
  size_t low = 2 * index + 1;
  size_t high = 4 * imposition_sheet_count(pages) - 2 * index;
  struct imposition_sheet sheet;

  sheet.front.left = page_or_blank(pages, high);
  sheet.front.right = page_or_blank(pages, low);
  sheet.front.rotated = 0;

  sheet.back.left = page_or_blank(pages, long_edge ? high - 1 : low + 1);
  sheet.back.right = page_or_blank(pages, long_edge ? low + 1 : high - 1);
  sheet.back.rotated = long_edge;

  return sheet;
}
