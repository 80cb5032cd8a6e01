// Tests the library as the game sees it, through the header.
#include <math.h>
#include <stdio.h>
#include <stdlib.h>
#include <string.h>

#include "old_sloop.h"

#define EXPECT(condition)                                             \
  do {                                                                \
    if (!(condition)) {                                               \
      fprintf(stderr, "%s:%d: %s\n", __FILE__, __LINE__, #condition); \
      exit(1);                                                        \
    }                                                                 \
  } while (0)

static const sloop_Conditions calm = {0};

static sloop_Boat launch(sloop_Motion start) {
  sloop_BoatOrProblem made = sloop_Boat_new(&hull, &start);
  EXPECT(made.kind == sloop_BoatOrProblem_ok);
  return made.ok;
}

static sloop_Report advance(sloop_Boat *boat, sloop_Conditions conditions, double seconds) {
  sloop_ReportOrProblem result = sloop_Boat_advance(boat, &conditions, seconds);
  EXPECT(result.kind == sloop_ReportOrProblem_ok);
  return result.ok;
}

static bool says(sloop_Problem problem, const char *expected) {
  sloop_Text text = sloop_Problem_message(&problem);
  bool is_same = text.size == strlen(expected) && memcmp(text.data, expected, text.size) == 0;
  sloop_drop_Text(&text);
  return is_same;
}

static void test_frame_rate_does_not_change_the_track(void) {
  sloop_Motion start = {.velocity = {0, 2}, .turn_rate = 5};
  sloop_Conditions ebb = {.current_toward = 120, .current_speed = 0.5};
  sloop_Boat smooth = launch(start), jerky = launch(start);

  for (int frame = 0; frame < 1280; frame++) advance(&smooth, ebb, 1.0 / 64);
  sloop_Report a = advance(&smooth, ebb, 0), b = advance(&jerky, ebb, 20);
  EXPECT(a.time == 20 && b.time == a.time && a.motion.position.y > 10);
  EXPECT(memcmp(&a.motion, &b.motion, sizeof a.motion) == 0);

  sloop_drop_Boat(&smooth);
  sloop_drop_Boat(&jerky);
}

static void test_bad_input_is_refused_and_the_game_goes_on(void) {
  sloop_Boat boat = launch((sloop_Motion){.velocity = {0, 2}});
  sloop_ReportOrProblem result =
      sloop_Boat_advance(&boat, &(sloop_Conditions){.current_speed = NAN}, 1);
  EXPECT(result.kind == sloop_ReportOrProblem_failed);
  EXPECT(says(result.failed, "current_speed must be from 0 to 10 m/s"));

  result = sloop_Boat_advance(&boat, &calm, -1);
  EXPECT(result.kind == sloop_ReportOrProblem_failed);
  EXPECT(result.failed.out_of_range == sloop_Quantity_elapsed_time);

  EXPECT(advance(&boat, calm, 1).time == 1);
  sloop_drop_Boat(&boat);
}

static void test_the_boat_keeps_her_own_tables(void) {
  sloop_Boat boat = launch((sloop_Motion){.velocity = {0, 2}});
  sloop_ResistanceRow saved[COUNT(resistance)];
  memcpy(saved, resistance, sizeof saved);
  memset(resistance, 0, sizeof saved);
  EXPECT(advance(&boat, calm, 10).headway < 1.5);
  memcpy(resistance, saved, sizeof saved);
  sloop_drop_Boat(&boat);
}

int main(void) {
  test_frame_rate_does_not_change_the_track();
  test_bad_input_is_refused_and_the_game_goes_on();
  test_the_boat_keeps_her_own_tables();
  puts("The C tests passed.");
}
