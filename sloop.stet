// Sails a heavy wooden sloop through wind and tide, for a game that's written in C.
