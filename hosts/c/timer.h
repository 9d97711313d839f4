// Times a test program by its own use of the processor, so that a busy machine doesn't fail it.
#pragma once

#include <time.h>

// The seconds that the program has used so far.
static double seconds(void) { return (double)clock() / CLOCKS_PER_SEC; }
