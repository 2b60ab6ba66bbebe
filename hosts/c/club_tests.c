// Tests the club's program from the inside, for what its report rounds away.

#define main club_main
#include "club.c"
#undef main

#include "check.h"

// Tries every low and high that can be typed in tenths of a degree.
static void hours_stay_between_the_low_and_the_high(void) {
  for (int low = -600; low <= 500; low++) {
    for (int high = low; high <= 500; high++) {
      Weather day = {.low = low / 10.0, .high = high / 10.0};
      for (int clock = 0; clock < HOURS_PER_DAY; clock++) {
        double air = hour_of(day, clock).air_celsius;
        CHECK(day.low <= air && air <= day.high);
        if (clock == 2) CHECK(air < day.low + 1e-9);
        if (clock == 14) CHECK(air > day.high - 1e-9);
      }
    }
  }
}

int main(void) { hours_stay_between_the_low_and_the_high(); }
