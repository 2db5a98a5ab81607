// The C side of linux.stet.
// cc: -D_GNU_SOURCE -D_FILE_OFFSET_BITS=64
#include <errno.h>
#include <limits.h>
#include <sys/stat.h>
#include <unistd.h>
#include "stet.h"

static StetOutcome fail_with_errno(int number) { return fail_with_Error((Error){.number = number}); }

// Bytes don't end in a zero, as a C string has to. The copy is freed when the call ends.
static const char *c_string(Bytes bytes) {
  char *string = stet_allocate(bytes.size + 1);
  for (size_t i = 0; i < bytes.size; i++) string[i] = bytes.data[i];
  return string;
}

static Status status_from(const struct stat *info) {
  return (Status){
      .identity = {.device = info->st_dev, .inode = info->st_ino},
      .is_regular = S_ISREG(info->st_mode),
      .links = info->st_nlink,
      .size = info->st_size,
      .stored = info->st_blocks * 512,
  };
}

static StetOutcome linux_read_link(Bytes path, StetOutcome ok(BytesOrNone result)) {
  char target[PATH_MAX];
  ssize_t size = readlink(c_string(path), target, sizeof target);
  if (size < 0 && errno != ENAMETOOLONG) return fail_with_errno(errno);
  if (size < 0 || size == sizeof target) return ok((BytesOrNone){.is_some = false});
  return ok((BytesOrNone){.is_some = true, .value = stet_bytes(target, size)});
}

static StetOutcome linux_status_at(Bytes path, StetOutcome ok(Status result)) {
  struct stat info;
  if (stat(c_string(path), &info) != 0) return fail_with_errno(errno);
  return ok(status_from(&info));
}
