// The C side of linux.stet.
// cc: -D_GNU_SOURCE -D_FILE_OFFSET_BITS=64 -pthread
#include <errno.h>
#include <fcntl.h>
#include <limits.h>
#include <linux/magic.h>
#include <poll.h>
#include <pthread.h>
#include <signal.h>
#include <stdio.h>
#include <stdlib.h>
#include <string.h>
#include <sys/stat.h>
#include <sys/sysmacros.h>
#include <sys/vfs.h>
#include <time.h>
#include <unistd.h>
#include "stet.h"

static StetOutcome fail_with_errno(int number) { return fail_with_Error((Error){.number = number}); }

// Bytes don't end in a zero, as a C string has to. The copy is freed when the call ends.
static const char *c_string(Bytes bytes) {
  char *string = stet_allocate(bytes.size + 1);
  for (size_t i = 0; i < bytes.size; i++) string[i] = bytes.data[i];
  return string;
}

static Status status_from(const struct stat *info) {
  return (Status){
      .identity = {.device = info->st_dev, .inode = info->st_ino},
      .is_regular = S_ISREG(info->st_mode),
      .links = info->st_nlink,
      .size = info->st_size,
      .stored = info->st_blocks * 512,
      .changed = {.seconds = info->st_ctim.tv_sec, .nanos = info->st_ctim.tv_nsec},
  };
}

// An errand is its thread, or minus its errno if it had to be run here for want of one. `work`
// returns that errno, or 0. The thread takes no signals, such as SIGPIPE or SIGTTOU.
static int64_t start_errand(void *work(void *), void *argument) {
  sigset_t all, before;
  sigfillset(&all);
  pthread_sigmask(SIG_SETMASK, &all, &before);
  pthread_t thread;
  int failure = pthread_create(&thread, NULL, work, argument);
  pthread_sigmask(SIG_SETMASK, &before, NULL);
  return failure ? -(intptr_t)work(argument) : (int64_t)thread;
}

static StetOutcome linux_has_ended(int64_t errand, Duration patience, StetOutcome ok(bool result)) {
  void *failure = (void *)(intptr_t)-errand;
  if (errand > 0) {
    struct timespec until;
    clock_gettime(CLOCK_REALTIME, &until);
    int64_t nanos = until.tv_nsec + patience * 1000;
    until = (struct timespec){.tv_sec = until.tv_sec + nanos / 1000000000, .tv_nsec = nanos % 1000000000};
    if (pthread_timedjoin_np((pthread_t)errand, &failure, &until) != 0) return ok(false);
  }

  return failure ? fail_with_errno((intptr_t)failure) : ok(true);
}

static StetOutcome linux_current_folder(StetOutcome ok(BytesOrNone result)) {
  char *path = getcwd(NULL, 0);
  if (!path) return errno == ENOENT ? ok((BytesOrNone){.is_some = false}) : fail_with_errno(errno);
  Bytes bytes = stet_bytes(path, strlen(path));
  free(path);
  return ok((BytesOrNone){.is_some = true, .value = bytes});
}

static StetOutcome linux_read_link(Bytes path, StetOutcome ok(BytesOrNone result)) {
  char target[PATH_MAX];
  ssize_t size = readlink(c_string(path), target, sizeof target);
  if (size < 0 && errno != ENAMETOOLONG) return fail_with_errno(errno);
  if (size < 0 || size == sizeof target) return ok((BytesOrNone){.is_some = false});
  return ok((BytesOrNone){.is_some = true, .value = stet_bytes(target, size)});
}

static StetOutcome linux_pin(Bytes path, StetOutcome ok(int64_t result)) {
  int pinned = open(c_string(path), O_PATH | O_CLOEXEC);
  return pinned < 0 ? fail_with_errno(errno) : ok(pinned);
}

static StetOutcome linux_is_writable_link(Bytes path, StetOutcome ok(bool result)) {
  struct stat info;
  if (lstat(c_string(path), &info) != 0) return fail_with_errno(errno);
  return ok((info.st_mode & S_IWUSR) != 0);
}

static StetOutcome linux_identity_at(Bytes path, StetOutcome ok(Identity result)) {
  struct statx info;
  if (statx(AT_FDCWD, c_string(path), AT_STATX_DONT_SYNC, STATX_INO, &info) != 0) return fail_with_errno(errno);
  return ok((Identity){.device = makedev(info.stx_dev_major, info.stx_dev_minor), .inode = info.stx_ino});
}

// With O_NONBLOCK, the owner of a lease is still asked to give it up, but isn't waited for.
static int open_pinned(int pinned, Access access) {
  char link[64];
  snprintf(link, sizeof link, "/proc/self/fd/%d", pinned);
  if (access == Access_read_write) return open(link, O_RDWR | O_CLOEXEC);

  int flags = O_RDONLY | O_NONBLOCK | O_CLOEXEC;
  if (access == Access_read_only) {
    int descriptor = open(link, flags);
    if (descriptor >= 0) fcntl(descriptor, F_SETFL, 0);
    return descriptor;
  }

  // Only the file's owner and root may use O_NOATIME.
  int descriptor = open(link, flags | O_NOATIME);
  return descriptor < 0 && errno == EPERM ? open(link, flags) : descriptor;
}

// O_PATH pins the file without opening it, so its identity can be checked first. The file is then
// opened afresh, and shares no position or flags with the program that's writing it.
static StetOutcome linux_open(Bytes path, Identity expected, Access access, StetOutcome ok(int64_t result)) {
  int pinned = open(c_string(path), O_PATH | O_CLOEXEC);
  if (pinned < 0) return fail_with_errno(errno);

  struct stat info;
  int descriptor = -1;
  if (fstat(pinned, &info) == 0) {
    if ((int64_t)info.st_dev == expected.device && (int64_t)info.st_ino == expected.inode && S_ISREG(info.st_mode)) {
      descriptor = open_pinned(pinned, access);
      if (descriptor < 0 && errno == EWOULDBLOCK && access == Access_read_only) return ok(pinned);
    } else {
      errno = ENOENT;
    }
  }

  int failure = errno;
  close(pinned);
  return descriptor < 0 ? fail_with_errno(failure) : ok(descriptor);
}

// The pin is replaced in one step, so the file is held throughout, and by the same number.
static StetOutcome linux_make_readable(int64_t descriptor, StetOutcome ok(bool result)) {
  if (!(fcntl(descriptor, F_GETFL) & O_PATH)) return ok(true);
  int opened = open_pinned(descriptor, Access_read_only);
  if (opened < 0) return errno == EWOULDBLOCK ? ok(false) : fail_with_errno(errno);

  int failure = dup3(opened, descriptor, O_CLOEXEC) < 0 ? errno : 0;
  close(opened);
  return failure ? fail_with_errno(failure) : ok(true);
}

static void *close_file(void *descriptor) {
  close((intptr_t)descriptor);
  return NULL;
}

static void linux_close(int64_t descriptor, int64_t max_quick_bytes) {
  struct stat info;
  bool is_pin = fcntl(descriptor, F_GETFL) & O_PATH;
  if (is_pin || fstat(descriptor, &info) != 0 || info.st_nlink > 0 || info.st_blocks * 512 <= max_quick_bytes) {
    close(descriptor);
    return;
  }

  int64_t errand = start_errand(close_file, (void *)(intptr_t)descriptor);
  if (errand > 0) pthread_detach((pthread_t)errand);
}

// If there's no descriptor to spare, closing this one first makes one.
static void linux_disable(int64_t descriptor) {
  int stand_in = open("/", O_PATH | O_CLOEXEC);
  if (stand_in < 0) {
    close(descriptor);
    stand_in = open("/", O_PATH | O_CLOEXEC);
  }

  if (stand_in < 0 || stand_in == descriptor) return;
  dup2(stand_in, descriptor);
  close(stand_in);
}

static StetOutcome linux_status(int64_t descriptor, StetOutcome ok(Status result)) {
  struct stat info;
  if (fstat(descriptor, &info) != 0) return fail_with_errno(errno);
  return ok(status_from(&info));
}

static StetOutcome linux_read(int64_t descriptor, int64_t at, int64_t count, StetOutcome ok(Bytes result)) {
  uint8_t *bytes = stet_allocate(count);
  int64_t done = 0;
  while (done < count) {
    ssize_t size = pread(descriptor, bytes + done, count - done, at + done);
    if (size == 0) break;
    if (size > 0) done += size;
    else if (errno != EINTR) return fail_with_errno(errno);
  }
  return ok((Bytes){.data = bytes, .size = done});
}

static StetOutcome linux_next_data(int64_t descriptor, int64_t at, StetOutcome ok(IntOrNone result)) {
  off_t found = lseek(descriptor, at, SEEK_DATA);
  if (found >= 0) return ok((IntOrNone){.is_some = true, .value = found});
  if (errno == ENXIO) return ok((IntOrNone){.is_some = false});

  // This disk doesn't say where its holes are, so all of the file has to be read.
  if (errno == EINVAL || errno == EOPNOTSUPP) return ok((IntOrNone){.is_some = true, .value = at});
  return fail_with_errno(errno);
}

static StetOutcome linux_punch_hole(int64_t descriptor, int64_t at, int64_t count, StetOutcome ok(bool result)) {
  if (fallocate(descriptor, FALLOC_FL_PUNCH_HOLE | FALLOC_FL_KEEP_SIZE, at, count) == 0) return ok(true);
  return errno == EOPNOTSUPP || errno == ENOSYS ? ok(false) : fail_with_errno(errno);
}

static void *sync_file(void *descriptor) { return (void *)(intptr_t)(fsync((intptr_t)descriptor) == 0 ? 0 : errno); }

static int64_t linux_start_sync(int64_t descriptor) { return start_errand(sync_file, (void *)(intptr_t)descriptor); }

// Another program may have made the stream nonblocking.
static void print_line(const char *line, size_t size) {
  while (size > 0) {
    ssize_t written = write(STDERR_FILENO, line, size);
    if (written > 0) line += written, size -= written;
    else if (written < 0 && errno == EAGAIN) poll(&(struct pollfd){.fd = STDERR_FILENO, .events = POLLOUT}, 1, -1);
    else if (written == 0 || errno != EINTR) return;
  }
}

static void *print_lines(void *lines) {
  for (char *line = lines, *end; (end = strchr(line, '\n')); line = end + 1) print_line(line, end + 1 - line);
  free(lines);
  return NULL;
}

static int64_t linux_start_printing(Text lines) {
  char *own = strndup(lines.data, lines.size);
  return own ? start_errand(print_lines, own) : 0;
}

// These refuse a lease for reasons of their own, with the same error as when there's a writer.
static bool is_on_network_disk(int descriptor) {
  enum { cifs = 0xff534d42, smb2 = 0xfe534d42 };  // Older headers don't have them.
  struct statfs disk;
  if (fstatfs(descriptor, &disk) != 0) return true;
  uint32_t kind = disk.f_type;
  return kind == NFS_SUPER_MAGIC || kind == cifs || kind == smb2;
}

// A read lease is granted only while nobody has the file open for writing. It's given back at once,
// so that it holds nobody up. If someone opens the file in that instant, the kernel signals us, and
// the usual SIGIO would be fatal, so we ask for a signal that's ignored.
static BoolOrNone linux_has_writer(int64_t descriptor) {
  BoolOrNone unknown = {.is_some = false};
  if (is_on_network_disk(descriptor) || fcntl(descriptor, F_SETSIG, SIGWINCH) != 0) return unknown;
  if (fcntl(descriptor, F_SETLEASE, F_RDLCK) != 0) {
    return errno == EAGAIN ? (BoolOrNone){.is_some = true, .value = true} : unknown;
  }

  fcntl(descriptor, F_SETLEASE, F_UNLCK);
  return (BoolOrNone){.is_some = true, .value = false};
}
