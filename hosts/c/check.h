// What the C tests share.
#include <stdio.h>
#include <stdlib.h>
#include "gridtotals.h"

#define COUNT(array) (sizeof(array) / sizeof *(array))
#define CHECK(condition) \
  do { \
    if (!(condition)) { \
      fprintf(stderr, "%s:%d: failed: %s\n", __FILE__, __LINE__, #condition); \
      exit(1); \
    } \
  } while (0)

// A frame whose map coordinates are just columns and rows.
static inline gridtotals_Frame unit_frame(int64_t columns, int64_t rows) {
  return (gridtotals_Frame){.step_x = 1, .step_y = 1, .columns = columns, .rows = rows};
}

static inline gridtotals_PolygonSlice zone_of(const gridtotals_Polygon *polygon) {
  return (gridtotals_PolygonSlice){polygon, 1};
}

// Returns a number from 0 to 1 that depends only on the arguments.
static inline double hash(uint64_t a, uint64_t b) {
  uint64_t bits = (a * 0x9e3779b97f4a7c15 + b) * 0xbf58476d1ce4e5b9;
  bits = (bits ^ bits >> 31) * 0x94d049bb133111eb;
  return (double)(bits >> 11) / 0x1p53;
}

static const gridtotals_GridOrNone no_weights = {0};
