// A 25-foot sloop, as the game would supply her. The numbers are estimates, and not measurements.
#ifndef OLD_SLOOP_H
#define OLD_SLOOP_H

#include "sloop.h"

#define COUNT(array) (sizeof(array) / sizeof *(array))
// Lends an array to the library, which copies what it keeps.
#define LIST(array) {.data = (array), .size = COUNT(array)}

static sloop_ResistanceRow resistance[] = {
    {0, 0}, {0.5, 20}, {1, 65}, {2, 260}, {2.5, 480}, {3, 1050}, {3.5, 2600},
};

static const sloop_Hull hull = {
    .mass = 3600,
    .length = 7.6,
    .keel_area = 6,
    .keel_ahead = 0.2,
    .rudder_area = 0.55,
    .resistance = LIST(resistance),
};

#endif
