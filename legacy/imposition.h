/* The funeral home's older way of assigning a booklet's pages to sheets. */
#ifndef IMPOSITION_H
#define IMPOSITION_H

#include <stddef.h>

/* Pages are numbered from 1, and this stands for no page. */
#define IMPOSITION_BLANK 0

/* One side of a sheet, as it is sent to the printer. */
struct imposition_side {
  size_t left, right;
  int rotated; /* Both pages are drawn upside down. */
};

struct imposition_sheet {
  struct imposition_side front, back;
};

size_t imposition_sheet_count(size_t pages);

/* Sheet 0 is the outermost, and `index` must be below imposition_sheet_count(pages).
   Set `long_edge` if the printer turns the paper over its long edge. */
struct imposition_sheet imposition_assign(size_t pages, size_t index, int long_edge);

#endif
