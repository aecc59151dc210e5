// What the C tests share.
#include <math.h>
#include <stdio.h>
#include <stdlib.h>
#include <time.h>
#include "gridtotals.h"

#define COUNT(array) (sizeof(array) / sizeof *(array))
#define CHECK(condition) \
  do { \
    if (!(condition)) { \
      fprintf(stderr, "%s:%d: failed: %s\n", __FILE__, __LINE__, #condition); \
      exit(1); \
    } \
  } while (0)

// A frame whose map coordinates are just columns and rows.
static inline gridtotals_Frame unit_frame(int64_t columns, int64_t rows) {
  return (gridtotals_Frame){.step_x = 1, .step_y = 1, .columns = columns, .rows = rows};
}

static inline gridtotals_PolygonSlice zone_of(const gridtotals_Polygon *polygon) {
  return (gridtotals_PolygonSlice){polygon, 1};
}

typedef struct {
  gridtotals_Point corners[4];
} Rectangle;

static inline Rectangle rectangle(double left, double bottom, double right, double top) {
  return (Rectangle){{{left, bottom}, {right, bottom}, {right, top}, {left, top}}};
}

static inline Rectangle around(gridtotals_Frame frame) {
  gridtotals_Point at = frame.origin;
  return rectangle(at.x, at.y, at.x + frame.columns * frame.step_x, at.y + frame.rows * frame.step_y);
}

// The ring borrows the rectangle's corners.
static inline gridtotals_PointSlice ring_of(const Rectangle *shape) {
  return (gridtotals_PointSlice){shape->corners, 4};
}

// Returns the coverage for the caller to drop.
static inline gridtotals_Coverage cover(gridtotals_Frame frame, gridtotals_PolygonSlice zone) {
  gridtotals_CoverageOrProblem result = gridtotals_cover(&frame, zone);
  CHECK(result.kind == gridtotals_CoverageOrProblem_ok);
  return result.ok;
}

// A walk over the covered cells, for `for (Walk at = walk(&coverage, columns); next_cell(&at);)`.
// `cell` counts the frame's cells row by row.
typedef struct {
  gridtotals_SpanList spans;
  int64_t columns;
  size_t span;
  int64_t done_in_span;
  int64_t cell;
  double fraction;
} Walk;

static inline Walk walk(const gridtotals_Coverage *coverage, int64_t columns) {
  return (Walk){.spans = coverage->spans, .columns = columns};
}

// Moves to the next cell, and returns false if there's none.
static inline bool next_cell(Walk *at) {
  if (at->span == at->spans.size) return false;

  gridtotals_Span span = at->spans.data[at->span];
  at->cell = span.row * at->columns + span.column + at->done_in_span;
  at->fraction = span.fraction;
  if (++at->done_in_span == span.count) {
    at->span++;
    at->done_in_span = 0;
  }
  return true;
}

// Returns the processor's time so far, in seconds.
static inline double now(void) { return (double)clock() / CLOCKS_PER_SEC; }

// Returns a number from 0 to 1 that depends only on the arguments.
static inline double hash(uint64_t a, uint64_t b) {
  uint64_t bits = (a * 0x9e3779b97f4a7c15 + b) * 0xbf58476d1ce4e5b9;
  bits = (bits ^ bits >> 31) * 0x94d049bb133111eb;
  return (double)(bits >> 11) / 0x1p53;
}

static const gridtotals_GridOrNone no_weights = {0};
