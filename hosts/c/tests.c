// Tests the library as the game sees it, through the header.
#include <math.h>
#include <stdio.h>
#include <stdlib.h>
#include <string.h>
#include <time.h>

#include "old_sloop.h"

#define EXPECT(condition)                                             \
  do {                                                                \
    if (!(condition)) {                                               \
      fprintf(stderr, "%s:%d: %s\n", __FILE__, __LINE__, #condition); \
      exit(1);                                                        \
    }                                                                 \
  } while (0)

static const sloop_Conditions calm = {0};
static const sloop_Conditions north_wind = {.wind_speed = 6};
static sloop_Trim lowered[SAIL_COUNT];
static const sloop_Controls idle = {.trims = LIST(lowered)};

static sloop_Boat launch(sloop_Motion start) {
  sloop_BoatOrProblem made = sloop_Boat_new(&old_sloop, &cove, &start);
  EXPECT(made.kind == sloop_BoatOrProblem_ok);
  return made.ok;
}

static sloop_Report advance(sloop_Boat *boat, sloop_Conditions conditions, sloop_Controls controls,
                            double seconds) {
  sloop_ReportOrProblem result = sloop_Boat_advance(boat, &conditions, &controls, seconds);
  EXPECT(result.kind == sloop_ReportOrProblem_ok);
  return result.ok;
}

static bool says(sloop_Problem problem, const char *expected) {
  sloop_Text text = sloop_Problem_message(&problem);
  bool is_same = text.size == strlen(expected) && memcmp(text.data, expected, text.size) == 0;
  sloop_drop_Text(&text);
  return is_same;
}

static void test_frame_rate_does_not_change_the_track(void) {
  sloop_Motion start = {.velocity = {0, 2}, .turn_rate = 5};
  sloop_Conditions ebb = {.current_toward = 120, .current_speed = 0.5};
  sloop_Boat smooth = launch(start), jerky = launch(start);

  for (int frame = 0; frame < 1280; frame++) advance(&smooth, ebb, idle, 1.0 / 64);
  sloop_Report a = advance(&smooth, ebb, idle, 0), b = advance(&jerky, ebb, idle, 20);
  EXPECT(a.time == 20 && b.time == a.time && a.motion.position.y > 10);
  EXPECT(memcmp(&a.motion, &b.motion, sizeof a.motion) == 0);

  sloop_drop_Boat(&smooth);
  sloop_drop_Boat(&jerky);
}

// Sails in deep water for an hour, and checks her clock after each frame.
static sloop_Vec2F64 position_after_an_hour(int frames_a_second) {
  double depth = 20;
  sloop_Harbor sea = cove;
  sea.chart = (sloop_Chart){.spacing = 100, .columns = 1, .depths = {.data = &depth, .size = 1}};
  sloop_Motion start = {.heading = 90, .velocity = {2, 0}};
  sloop_BoatOrProblem made = sloop_Boat_new(&old_sloop, &sea, &start);
  EXPECT(made.kind == sloop_BoatOrProblem_ok);

  sloop_Trim trims[] = {{.sheet = 45, .hoist = 1}, {.sheet = 45, .hoist = 1}};
  sloop_Controls controls = {.rudder = 3, .trims = LIST(trims)};
  sloop_Report report = {0};
  for (int frame = 1; frame <= 3600 * frames_a_second; frame++) {
    report = advance(&made.ok, north_wind, controls, 1.0 / frames_a_second);
    EXPECT(fabs(report.time - (double)frame / frames_a_second) <= 0.005);
  }

  sloop_drop_Boat(&made.ok);
  return report.motion.position;
}

static void test_her_clock_keeps_time_for_an_hour_at_any_frame_rate(void) {
  sloop_Vec2F64 expected = position_after_an_hour(1);
  int rates[] = {30, 60, 144, 997, 1000};
  for (size_t i = 0; i < COUNT(rates); i++) {
    sloop_Vec2F64 position = position_after_an_hour(rates[i]);
    EXPECT(hypot(position.x - expected.x, position.y - expected.y) <= 0.02);
  }
}

static void test_the_rudder_needs_water_moving_past_it(void) {
  // The air moves with the tide, so nothing pushes her through the water.
  sloop_Conditions flood = {.wind_from = 180, .wind_speed = 1.5, .current_speed = 1.5};
  sloop_Controls hard_over = idle;
  hard_over.rudder = 35;
  sloop_Boat carried = launch((sloop_Motion){.velocity = {0, 1.5}});
  sloop_Boat coasting = launch((sloop_Motion){.velocity = {0, 1.5}});

  EXPECT(fabs(remainder(advance(&carried, flood, hard_over, 5).motion.heading, 360)) < 1e-12);
  double heading = advance(&coasting, calm, hard_over, 5).motion.heading;
  EXPECT(heading > 10 && heading < 90);

  sloop_drop_Boat(&carried);
  sloop_drop_Boat(&coasting);
}

static void test_each_sail_has_its_own_trim(void) {
  sloop_Trim trims[] = {[MAINSAIL] = {.sheet = 45, .hoist = 1}, [JIB] = {.sheet = 90, .hoist = 1}};
  sloop_Boat boat = launch((sloop_Motion){.heading = 90, .velocity = {2, 0}});
  EXPECT(advance(&boat, north_wind, (sloop_Controls){.trims = LIST(trims)}, 1).headway > 2);

  sloop_SailStateSlice set = sloop_Boat_sails(&boat);
  EXPECT(set.size == SAIL_COUNT);
  EXPECT(set.data[MAINSAIL].flapping == 0 && set.data[MAINSAIL].boom_angle == 45);
  EXPECT(set.data[JIB].flapping == 1 && set.data[JIB].wind_angle < -45);
  sloop_drop_Boat(&boat);
}

static void test_a_tack_is_logged_once(void) {
  sloop_Trim trims[] = {{.sheet = 15, .hoist = 1}, {.sheet = 15, .hoist = 1}};
  sloop_Boat boat = launch((sloop_Motion){.heading = 45, .velocity = {1.7, 1.7}});
  advance(&boat, north_wind, (sloop_Controls){.rudder = -30, .trims = LIST(trims)}, 20);

  sloop_EntrySlice log = sloop_Boat_log(&boat);
  EXPECT(log.size == 1 && log.data[0].event.kind == sloop_Event_tacked);
  EXPECT(log.data[0].event.tacked == sloop_Side_starboard);
  sloop_drop_Boat(&boat);
}

static void test_the_tide_sets_her_on_the_ledge(void) {
  sloop_Boat boat = launch((sloop_Motion){.position = {100, 0}});
  sloop_Conditions flood = {.current_toward = 90, .current_speed = 1};
  sloop_Report report = advance(&boat, flood, idle, 300);
  EXPECT(report.is_aground && !report.is_off_chart && report.motion.position.x < 170);

  flood.tide_height = 3;
  report = advance(&boat, flood, idle, 300);
  EXPECT(!report.is_aground && report.is_off_chart);
  sloop_drop_Boat(&boat);
}

static void test_only_a_slow_boat_catches_the_mooring(void) {
  sloop_Controls picking_up = idle;
  picking_up.foredeck = sloop_Foredeck_pick_up;
  sloop_Boat slow = launch((sloop_Motion){.position = {0, 52}, .velocity = {0, 0.45}});
  sloop_Boat fast = launch((sloop_Motion){.position = {0, 52}, .velocity = {0, 1}});

  EXPECT(advance(&slow, calm, picking_up, 30).is_moored);
  sloop_NothingOrProblem called = sloop_Boat_call_shot(&slow);
  EXPECT(called.kind == sloop_NothingOrProblem_failed);
  EXPECT(says(called.failed, "she can't shoot for the mooring while she's moored or aground"));

  EXPECT(!advance(&fast, calm, picking_up, 30).is_moored);
  sloop_EntrySlice log = sloop_Boat_log(&fast);
  EXPECT(log.size == 1 && log.data[0].event.kind == sloop_Event_missed_mooring);

  sloop_drop_Boat(&slow);
  sloop_drop_Boat(&fast);
}

static void test_a_shot_can_be_tried_again(void) {
  sloop_Motion start = {.position = {0, 52}, .velocity = {0, 0.45}, .turn_rate = 0.5};
  sloop_Boat boat = launch(start);
  sloop_NothingOrProblem tried = sloop_Boat_try_again(&boat);
  EXPECT(tried.kind == sloop_NothingOrProblem_failed);
  EXPECT(says(tried.failed, "there's no shot to try again, since none has been called"));

  sloop_Controls picking_up = idle;
  picking_up.foredeck = sloop_Foredeck_pick_up;
  EXPECT(sloop_Boat_call_shot(&boat).kind == sloop_NothingOrProblem_ok);
  EXPECT(advance(&boat, calm, picking_up, 30).is_moored);

  EXPECT(sloop_Boat_try_again(&boat).kind == sloop_NothingOrProblem_ok);
  sloop_Report report = advance(&boat, calm, picking_up, 0);
  EXPECT(report.time == 30 && report.is_shooting && !report.is_moored);
  EXPECT(memcmp(&report.motion, &start, sizeof start) == 0);
  EXPECT(sloop_Boat_log(&boat).size == 1 && sloop_Boat_shots(&boat).size == 1);
  sloop_drop_Boat(&boat);
}

static void test_bad_input_is_refused_and_the_game_goes_on(void) {
  sloop_Boat boat = launch((sloop_Motion){.velocity = {0, 2}});
  sloop_ReportOrProblem result =
      sloop_Boat_advance(&boat, &(sloop_Conditions){.current_speed = NAN}, &idle, 1);
  EXPECT(result.kind == sloop_ReportOrProblem_failed);
  EXPECT(says(result.failed, "current_speed must be from 0 to 10 m/s"));

  result = sloop_Boat_advance(&boat, &calm, &idle, -1);
  EXPECT(result.kind == sloop_ReportOrProblem_failed);
  EXPECT(result.failed.out_of_range == sloop_Quantity_elapsed_time);

  EXPECT(advance(&boat, calm, idle, 1).time == 1);
  sloop_drop_Boat(&boat);
}

static void test_a_bad_enum_value_is_refused_inside_try(void) {
  sloop_Boat boat = launch((sloop_Motion){.velocity = {0, 2}});
  sloop_Trim trims[SAIL_COUNT] = {[JIB] = {.hold = 3}};
  sloop_Controls bad_hold = {.trims = LIST(trims)}, bad_order = idle;
  bad_order.foredeck = 3;

  EXPECT(sloop_TRY(NULL, sloop_Boat_advance(&boat, &calm, &bad_hold, 1)) != sloop_RETURNED);
  EXPECT(sloop_TRY(NULL, sloop_Boat_advance(&boat, &calm, &bad_order, 1)) != sloop_RETURNED);
  sloop_TrimSlice bad_trims = LIST(trims);
  EXPECT(sloop_TRY(NULL, sloop_Boat_forecast(&boat, &calm, bad_trims)) != sloop_RETURNED);
  EXPECT(advance(&boat, calm, idle, 1).time == 1);
  sloop_drop_Boat(&boat);
}

static void test_the_boat_keeps_her_own_tables(void) {
  sloop_Boat boat = launch((sloop_Motion){.velocity = {0, 2}});
  sloop_ResistanceRow saved[COUNT(resistance)];
  memcpy(saved, resistance, sizeof saved);
  memset(resistance, 0, sizeof saved);
  EXPECT(advance(&boat, calm, idle, 10).headway < 1.5);
  memcpy(resistance, saved, sizeof saved);
  sloop_drop_Boat(&boat);
}

static sloop_Boat launch_on_a_large_fine_chart(sloop_Motion start) {
  enum { SIDE = 2000 };
  double *soundings = malloc(sizeof(double) * SIDE * SIDE);
  EXPECT(soundings);
  for (int i = 0; i < SIDE * SIDE; i++) soundings[i] = 10 + i % 7;

  sloop_Harbor bay = cove;
  bay.chart = (sloop_Chart){.southwest = {-1000, -1000}, .spacing = 1, .columns = SIDE,
                            .depths = {.data = soundings, .size = SIDE * SIDE}};
  sloop_BoatOrProblem made = sloop_Boat_new(&old_sloop, &bay, &start);
  free(soundings);
  EXPECT(made.kind == sloop_BoatOrProblem_ok);
  return made.ok;
}

static void test_the_longest_call_on_a_large_fine_chart(void) {
  sloop_Boat boat = launch_on_a_large_fine_chart((sloop_Motion){.heading = 90, .velocity = {2, 0}});
  sloop_Trim trims[] = {{.sheet = 30, .hoist = 1}, {.sheet = 30, .hoist = 1}};
  sloop_Controls circling = {.rudder = 30, .trims = LIST(trims)};
  sloop_Report report = advance(&boat, north_wind, circling, 3600);
  EXPECT(report.time == 3600 && !report.is_aground && sloop_Boat_log(&boat).size > 20);
  sloop_drop_Boat(&boat);
}

// Each of these forecasts is one step long, and a thousand take about a millisecond. They would
// take seconds if they copied the chart, the log or the shots, which are 30 MB or more each.
static void test_a_forecast_costs_no_more_with_a_large_chart_and_a_long_log(void) {
  sloop_Boat boat = launch_on_a_large_fine_chart((sloop_Motion){.position = {0, 56}});
  sloop_Controls picking_up = idle, casting_off = idle;
  picking_up.foredeck = sloop_Foredeck_pick_up;
  casting_off.foredeck = sloop_Foredeck_cast_off;
  for (int i = 0; i < 400000; i++) {
    EXPECT(sloop_Boat_call_shot(&boat).kind == sloop_NothingOrProblem_ok);
    advance(&boat, calm, picking_up, 0.005);
    advance(&boat, calm, casting_off, 0.005);
  }
  EXPECT(sloop_Boat_log(&boat).size == 800000 && sloop_Boat_shots(&boat).size == 400000);

  clock_t start = clock();
  for (int i = 0; i < 1000; i++) {
    sloop_ShotOrProblem shot = sloop_Boat_forecast(&boat, &calm, (sloop_TrimSlice)LIST(lowered));
    EXPECT(shot.kind == sloop_ShotOrProblem_ok && shot.ok.verdict == sloop_Verdict_caught);
    EXPECT(clock() - start < CLOCKS_PER_SEC / 5);
  }
  sloop_drop_Boat(&boat);
}

int main(void) {
  test_frame_rate_does_not_change_the_track();
  test_her_clock_keeps_time_for_an_hour_at_any_frame_rate();
  test_the_rudder_needs_water_moving_past_it();
  test_each_sail_has_its_own_trim();
  test_a_tack_is_logged_once();
  test_the_tide_sets_her_on_the_ledge();
  test_only_a_slow_boat_catches_the_mooring();
  test_a_shot_can_be_tried_again();
  test_bad_input_is_refused_and_the_game_goes_on();
  test_a_bad_enum_value_is_refused_inside_try();
  test_the_boat_keeps_her_own_tables();
  test_the_longest_call_on_a_large_fine_chart();
  test_a_forecast_costs_no_more_with_a_large_chart_and_a_long_log();
  puts("The C tests passed.");
}
