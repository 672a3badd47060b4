# camtrap

A register that groups camera trap photographs into visits and counts working camera days. It's a
library for a Go service to call.
