#include "native/camtrap_rt.c"
#include "native/camtrap_try.c"
