#include <stdlib.h>
#include "native/camtrap.h"

// The header defines these types' names as macros too, which cgo can't match up between Go files.
#undef camtrap_Str
#undef camtrap_Text
