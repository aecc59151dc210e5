// Ends a test whose case takes far longer than its size calls for. Each should take a second or two
// at most, so the limit leaves room for a slow machine.
#include <signal.h>
#include <sys/time.h>
#include <unistd.h>
#include "check.h"

enum { SECONDS = 20 };

static void give_up(int signal_number) {
  static const char message[] = "failed: that case is taking too long\n";
  _exit(write(STDERR_FILENO, message, sizeof message - 1) < 0 ? signal_number : 1);
}

// Ends the program if the case uses more than its share of the processor's time.
static void begin(const char *name) {
  puts(name);
  fflush(stdout);
  signal(SIGVTALRM, give_up);
  CHECK(setitimer(ITIMER_VIRTUAL, &(struct itimerval){.it_value = {.tv_sec = SECONDS}}, NULL) == 0);
}
