//go:build probe

package camtrap

// This lets tests watch the library's memory. A test file can't use cgo, so a tag keeps it out of
// other builds: go test -tags probe .

/*
#include <stdatomic.h>
#include "bridge.h"

static atomic_long blocks_in_use;

static void *counted(void *block) {
  if (block) blocks_in_use++;
  return block;
}

static void *allocate(size_t size) { return counted(malloc(size)); }
static void *allocate_zeros(size_t size) { return counted(calloc(1, size)); }
static void *resize(void *block, size_t size) { return block ? realloc(block, size) : allocate(size); }

static void release(void *block) {
  if (block) blocks_in_use--;
  free(block);
}

static void install_probe(void) {
  static const camtrap_Allocator probe = {allocate, allocate_zeros, resize, release};
  camtrap_use_allocator(&probe);
}

static long count_blocks(void) { return blocks_in_use; }
*/
import "C"

func init() { C.install_probe() }

// blocksInUse returns how many blocks the library has allocated, less those that have been freed.
func blocksInUse() int { return int(C.count_blocks()) }
