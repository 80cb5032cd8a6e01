#include <stdio.h>

#include "old_sloop.h"  // This has sample tables for a boat, `old_sloop`, and a harbor, `cove`.

int main(void) {
  // She's 36 m south of the buoy, coasting at 2 m/s into a north wind with her sheets let out.
  sloop_Motion start = {.position = {0, 24}, .heading = 0, .velocity = {0, 2}};
  sloop_Conditions weather = {.wind_from = 0, .wind_speed = 6};
  sloop_Trim trims[] = {{.sheet = 90, .hoist = 1}, {.sheet = 90, .hoist = 1}};
  sloop_Controls controls = {.rudder = 0, .trims = LIST(trims), .foredeck = sloop_Foredeck_pick_up};

  sloop_BoatOrProblem made = sloop_Boat_new(&old_sloop, &cove, &start);
  if (made.kind == sloop_BoatOrProblem_failed) return 1;  // sloop_Problem_message says why.
  sloop_Boat *boat = &made.ok;

  sloop_ShotOrProblem forecast = sloop_Boat_forecast(boat, &weather, (sloop_TrimSlice)LIST(trims));
  if (forecast.kind == sloop_ShotOrProblem_failed) return 1;
  if (forecast.ok.verdict == sloop_Verdict_caught) puts("Round up now!");

  // Call the shot, and sail a frame at a time until it ends.
  if (sloop_Boat_call_shot(boat).kind == sloop_NothingOrProblem_failed) return 1;
  sloop_ReportOrProblem now;
  do {
    now = sloop_Boat_advance(boat, &weather, &controls, 1.0 / 60);
    if (now.kind == sloop_ReportOrProblem_failed) return 1;
  } while (now.ok.is_shooting);

  sloop_Shot shot = sloop_Boat_shots(boat).data[0];
  printf("%s at %.1f s.\n", now.ok.is_moored ? "Caught" : "Missed", shot.end_time);

  // Try it again. A call of 0 seconds shows her back where the shot was called.
  if (sloop_Boat_try_again(boat).kind == sloop_NothingOrProblem_failed) return 1;
  now = sloop_Boat_advance(boat, &weather, &controls, 0);
  if (now.kind == sloop_ReportOrProblem_failed) return 1;
  printf("Her bow is %.1f m from the buoy again.\n", now.ok.distance_to_buoy);

  sloop_drop_Boat(boat);
}
