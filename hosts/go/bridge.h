#include <stdlib.h>
#include "native/camtrap.h"

// The header defines these types' names as macros too, which cgo can't match up between Go files.
#undef camtrap_Str
#undef camtrap_Text
#undef camtrap_TextList
#undef camtrap_TextSlice

// cgo can't link to the header's constants, which are static.
static inline camtrap_Span all_time(void) {
  return (camtrap_Span){.start = camtrap_earliest_time, .end = camtrap_latest_time};
}
