// Tests that crowded input doesn't take far longer than its size calls for. Each case should take
// about a second at most, so the limit leaves room for a slow machine.
#include <math.h>
#include <signal.h>
#include <sys/time.h>
#include <unistd.h>
#include "check.h"

enum { SIDE = 400, RINGS = 4000, CORNERS = 32, SECONDS = 20 };

static void give_up(int signal_number) {
  static const char message[] = "failed: that case is taking too long\n";
  _exit(write(STDERR_FILENO, message, sizeof message - 1) < 0 ? signal_number : 1);
}

// Ends the program if the case uses more than its share of the processor's time.
static void begin(const char *name) {
  puts(name);
  fflush(stdout);
  signal(SIGVTALRM, give_up);
  CHECK(setitimer(ITIMER_VIRTUAL, &(struct itimerval){.it_value = {.tv_sec = SECONDS}}, NULL) == 0);
}

static double area_of(gridtotals_PolygonSlice zone) {
  gridtotals_Frame frame = unit_frame(SIDE, SIDE);
  gridtotals_CoverageOrProblem cover = gridtotals_cover(&frame, zone);
  CHECK(cover.kind == gridtotals_CoverageOrProblem_ok && cover.ok.off_grid == 0);

  double area = 0;
  for (size_t i = 0; i < cover.ok.spans.size; i++) {
    area += cover.ok.spans.data[i].count * cover.ok.spans.data[i].fraction;
  }
  gridtotals_drop_Coverage(&cover.ok);
  return area;
}

// With cells of 10 m, it's all the ground within 300 m of 4,000 addresses in a town that's 3 km wide.
static void test_buffers(void) {
  static gridtotals_Point points[RINGS][CORNERS];
  static gridtotals_Polygon parts[RINGS];
  for (int i = 0; i < RINGS; i++) {
    for (int corner = 0; corner < CORNERS; corner++) {
      double angle = corner * 2 * M_PI / CORNERS;
      points[i][corner] = (gridtotals_Point){
        50 + 300 * hash(1, i) + 30 * cos(angle), 50 + 300 * hash(2, i) + 30 * sin(angle),
      };
    }
    parts[i] = (gridtotals_Polygon){.outer = {points[i], CORNERS}};
  }

  begin("4,000 buffers around addresses");
  double area = area_of((gridtotals_PolygonSlice){parts, RINGS});
  CHECK(340 * 340 < area && area < 360 * 360);
}

int main(void) {
  test_buffers();
}
