// A 25-foot sloop and her cove, as the game would supply them.
// The numbers are estimates, and not measurements.
#ifndef OLD_SLOOP_H
#define OLD_SLOOP_H

#include "sloop.h"

#define COUNT(array) (sizeof(array) / sizeof *(array))
// Lends an array to the library, which copies what it keeps.
#define LIST(array) {.data = (array), .size = COUNT(array)}

static sloop_ResistanceRow resistance[] = {
    {0, 0}, {0.5, 20}, {1, 65}, {2, 260}, {2.5, 480}, {3, 1050}, {3.5, 2600},
};

static sloop_SailRow canvas[] = {
    {0, 0, 0.08},     {5, 0.1, 0.08}, {15, 0.95, 0.15}, {25, 1.3, 0.3}, {35, 1.25, 0.5},
    {60, 0.75, 0.95}, {90, 0, 1.2},   {135, -0.7, 0.7}, {180, 0, 0.1},
};

enum { MAINSAIL, JIB, SAIL_COUNT };

static sloop_Sail sails[SAIL_COUNT] = {
    [MAINSAIL] = {.area = 22, .pivot_ahead = 1.3, .center_aft = 2.2, .center_height = 4.5,
                  .luff_angle = 12, .coefficients = LIST(canvas)},
    [JIB] = {.area = 8, .pivot_ahead = 4.2, .center_aft = 1.1, .center_height = 3.2,
             .luff_angle = 12, .coefficients = LIST(canvas)},
};

static const sloop_Design old_sloop = {
    .hull = {
        .mass = 3600,
        .length = 7.6,
        .draft = 1.4,
        .keel_area = 6,
        .keel_ahead = 0.5,
        .rudder_area = 0.65,
        .windage_area = 2.5,
        .resistance = LIST(resistance),
    },
    .sails = LIST(sails),
};

// A cove that's 400 m square, with the shore to the north and a ledge to the east.
static double depths[] = {
    12, 12, 12, 12, 12,  // south
    10, 10, 10, 9,  6,   //
    8,  8,  8,  6,  -1,  //
    4,  5,  5,  4,  2,   //
    -2, -1, -1, -2, -3,  // north
};

static const sloop_Harbor cove = {
    .chart = {.southwest = {-200, -200}, .spacing = 100, .columns = 5, .depths = LIST(depths)},
    .mooring = {.position = {0, 60}, .reach = 2, .speed_limit = 0.5},
};

#endif
