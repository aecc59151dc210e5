// What the C tests share.
#include <stdio.h>
#include <stdlib.h>
#include "gridtotals.h"

#define COUNT(array) (sizeof(array) / sizeof *(array))
#define CHECK(condition) \
  do { \
    if (!(condition)) { \
      fprintf(stderr, "%s:%d: failed: %s\n", __FILE__, __LINE__, #condition); \
      exit(1); \
    } \
  } while (0)

// A frame whose map coordinates are just columns and rows.
static inline gridtotals_Frame unit_frame(int64_t columns, int64_t rows) {
  return (gridtotals_Frame){.step_x = 1, .step_y = 1, .columns = columns, .rows = rows};
}

static inline gridtotals_PolygonSlice zone_of(const gridtotals_Polygon *polygon) {
  return (gridtotals_PolygonSlice){polygon, 1};
}

static const gridtotals_GridOrNone no_weights = {0};
