// A lesson with a scripted student, who beats up the cove, tacks, and shoots for the mooring.
// The argument is how many meters downwind of the buoy the student aims, before rounding up.
#include <math.h>
#include <stdio.h>
#include <stdlib.h>

#include "old_sloop.h"

static const double KNOT = 1852.0 / 3600, FRAME = 1.0 / 50;
static const sloop_Conditions afternoon = {
    .wind_from = 0, .wind_speed = 6, .current_toward = 180, .current_speed = 0.1, .tide_height = 1};

typedef enum { FIRST_LEG, SECOND_LEG, SHOOTING } Stage;

static int refuse(sloop_Problem problem) {
  sloop_Text message = sloop_Problem_message(&problem);
  fprintf(stderr, "%.*s\n", (int)message.size, message.data);
  sloop_drop_Text(&message);
  return 2;
}

static int abandon(sloop_Boat *boat, sloop_Problem problem) {
  sloop_drop_Boat(boat);
  return refuse(problem);
}

static double bearing(sloop_Vec2F64 from, sloop_Vec2F64 to) {
  return atan2(to.x - from.x, to.y - from.y) * 180 / M_PI;
}

// The student tacks once the mark can be fetched, and rounds up a turning circle before it.
static Stage next_stage(Stage stage, sloop_Vec2F64 position, sloop_Vec2F64 mark) {
  if (stage == FIRST_LEG && bearing(position, mark) < -55) return SECOND_LEG;
  if (stage == SECOND_LEG && position.x - mark.x < 12) return SHOOTING;
  return stage;
}

static double rudder_for(Stage stage, sloop_Motion motion, sloop_Vec2F64 mark) {
  sloop_Vec2F64 goal = stage == SHOOTING ? cove.mooring.position : mark;
  double course = stage == FIRST_LEG ? 50 : bearing(motion.position, goal);
  return fmax(-30, fmin(30, 3 * remainder(course - motion.heading, 360) - 3 * motion.turn_rate));
}

static const char *describe(sloop_Event event) {
  switch (event.kind) {
    case sloop_Event_tacked:
      return event.tacked == sloop_Side_port ? "came about onto port" : "came about onto starboard";
    case sloop_Event_gybed: return "gybed";
    case sloop_Event_failed_tack: return "missed stays";
    case sloop_Event_ran_aground: return "ran aground";
    case sloop_Event_floated_off: return "floated off";
    case sloop_Event_caught_mooring: return "caught the mooring";
    case sloop_Event_missed_mooring: return "missed the mooring, too fast";
    case sloop_Event_cast_off: return "cast off";
  }
  abort();
}

static void show(sloop_Report report, sloop_SailStateSlice set) {
  printf("%4.0f s  heading %03.0f  %3.1f kn  buoy %3.0f m  main %s, jib %s\n", report.time,
         fmod(round(report.motion.heading), 360), report.speed_over_ground / KNOT,
         report.distance_to_buoy, set.data[MAINSAIL].flapping > 0 ? "flapping" : "full",
         set.data[JIB].flapping > 0 ? "flapping" : "full");
}

static const char *name_of(sloop_Verdict verdict) {
  switch (verdict) {
    case sloop_Verdict_caught: return "caught";
    case sloop_Verdict_aground: return "aground";
    case sloop_Verdict_untried: return "untried";
    case sloop_Verdict_too_fast: return "too fast";
    case sloop_Verdict_short: return "short";
    case sloop_Verdict_wide: return "wide";
    case sloop_Verdict_given_up: return "given up";
  }
  abort();
}

static void show_forecast(sloop_Shot shot) {
  printf("%4.0f s  Forecast: %s at %.0f s, nearest %.1f m at %.1f kn\n", shot.call.time,
         name_of(shot.verdict), shot.end_time, shot.nearest.distance,
         shot.nearest.speed_over_ground / KNOT);
}

static void show_fix(const char *label, sloop_Fix fix) {
  printf("  %-7s %3.0f s  %3.1f kn  buoy %4.1f m, bearing %03.0f\n", label, fix.time,
         fix.speed_over_ground / KNOT, fix.distance, fmod(round(fix.bearing), 360));
}

static void debrief(sloop_Shot shot) {
  printf("Debrief: %s at %.0f s\n", name_of(shot.verdict), shot.end_time);
  show_fix("called", shot.call);
  show_fix("nearest", shot.nearest);
}

int main(int argc, char **argv) {
  char *end = "";
  double room = argc > 1 ? strtod(argv[1], &end) : 20;
  if (argc > 2 || *end || !(room > 0 && room <= 100)) {
    fputs("usage: lesson [METERS, up to 100]\n", stderr);
    return 2;
  }

  sloop_Vec2F64 mark = {cove.mooring.position.x, cove.mooring.position.y - room};
  sloop_Motion start = {.position = {0, -70}, .heading = 50, .velocity = {1.2, 1}};
  sloop_BoatOrProblem made = sloop_Boat_new(&old_sloop, &cove, &start);
  if (made.kind == sloop_BoatOrProblem_failed) return refuse(made.failed);
  sloop_Boat *boat = &made.ok;

  sloop_Report report = {.motion = start};
  Stage stage = FIRST_LEG;
  size_t entries_shown = 0;
  for (int frame = 1; report.time < 300 || report.is_shooting; frame++) {
    stage = next_stage(stage, report.motion.position, mark);
    sloop_Trim trim = {.sheet = stage == SHOOTING ? 90 : 15, .hoist = 1};
    sloop_Trim trims[SAIL_COUNT] = {trim, trim};
    sloop_Controls controls = {
        .rudder = rudder_for(stage, report.motion, mark),
        .trims = LIST(trims),
        .foredeck = stage == SHOOTING ? sloop_Foredeck_pick_up : sloop_Foredeck_stand_by,
    };

    if (stage == SHOOTING && !report.is_shooting) {
      sloop_NothingOrProblem called = sloop_Boat_call_shot(boat);
      if (called.kind == sloop_NothingOrProblem_failed) return abandon(boat, called.failed);

      sloop_ShotOrProblem forecast =
          sloop_Boat_forecast(boat, &afternoon, (sloop_TrimSlice)LIST(trims));
      if (forecast.kind == sloop_ShotOrProblem_failed) return abandon(boat, forecast.failed);
      show_forecast(forecast.ok);
    }

    sloop_ReportOrProblem result = sloop_Boat_advance(boat, &afternoon, &controls, FRAME);
    if (result.kind == sloop_ReportOrProblem_failed) return abandon(boat, result.failed);
    report = result.ok;
    if (frame % 500 == 0) show(report, sloop_Boat_sails(boat));

    sloop_EntrySlice log = sloop_Boat_log(boat);
    for (; entries_shown < log.size; entries_shown++) {
      sloop_Entry entry = log.data[entries_shown];
      printf("%4.0f s  * %s, at %.1f kn\n", entry.time, describe(entry.event),
             entry.speed_over_ground / KNOT);
    }

    if (report.is_aground || sloop_Boat_shots(boat).size > 0) break;
  }

  sloop_ShotSlice shots = sloop_Boat_shots(boat);
  if (shots.size > 0) debrief(shots.data[0]);
  if (report.is_moored) puts("Moored.");
  else printf("Not moored, and %.0f m from the buoy. Go round again.\n", report.distance_to_buoy);
  sloop_drop_Boat(boat);
  return report.is_moored ? 0 : 1;
}
