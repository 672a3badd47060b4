//go:build probe

package camtrap

// This lets tests watch the library's memory, and make it run out. A test file can't use cgo, so a
// tag keeps this out of other builds: go test -tags probe .

/*
#include <limits.h>
#include <stdatomic.h>
#include "bridge.h"

static atomic_long blocks_in_use;
static atomic_long allocations_left = LONG_MAX;

static bool may_allocate(void) { return allocations_left-- > 0; }

static void *counted(void *block) {
  if (block) blocks_in_use++;
  return block;
}

static void *allocate(size_t size) { return may_allocate() ? counted(malloc(size)) : NULL; }
static void *allocate_zeros(size_t size) { return may_allocate() ? counted(calloc(1, size)) : NULL; }

static void *resize(void *block, size_t size) {
  if (!block) return allocate(size);
  return may_allocate() ? realloc(block, size) : NULL;
}

static void release(void *block) {
  if (block) blocks_in_use--;
  free(block);
}

static void install_probe(void) {
  static const camtrap_Allocator probe = {allocate, allocate_zeros, resize, release};
  camtrap_use_allocator(&probe);
}

static long count_blocks(void) { return blocks_in_use; }
static long allow(long allocations) { return atomic_exchange(&allocations_left, allocations); }

#if __GLIBC__ * 1000 + __GLIBC_MINOR__ >= 2033
#include <malloc.h>
static long count_bytes(void) {
  struct mallinfo2 info = mallinfo2();
  return info.uordblks + info.hblkhd;
}
#else
static long count_bytes(void) { return -1; }
#endif
*/
import "C"

func init() { C.install_probe() }

// blocksInUse returns how many blocks the library has allocated, less those that have been freed.
func blocksInUse() int { return int(C.count_blocks()) }

// bytesInUse asks malloc how much the whole process holds, so it also sees the wrapper's own blocks.
// Only glibc 2.33 and later can say.
func bytesInUse() (bytes int, known bool) {
	bytes = int(C.count_bytes())
	return bytes, bytes >= 0
}

// ration lets the library allocate only so many times in a call, and reports whether it wanted more.
func ration(allocations int, call func()) (ranOut bool) {
	C.allow(C.long(allocations))
	defer func() { ranOut = C.allow(C.LONG_MAX) < 0 }()
	call()
	return
}
