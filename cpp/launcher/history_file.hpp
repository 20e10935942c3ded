// Keeps the launcher's history in a file. Any name may be another hunt's, so no other file that's
// there is touched, and no name is set aside for a lock or a draft.
#pragma once

#include <fcntl.h>
#include <sys/file.h>
#include <sys/stat.h>
#include <unistd.h>
#ifdef __linux__
#include <linux/limits.h>
#include <sys/xattr.h>
#endif

#include <cerrno>
#include <cstdio>
#include <filesystem>
#include <fstream>
#include <iterator>
#include <random>
#include <string>
#include <system_error>
#include <utility>

inline void check(bool succeeded, const char *problem, const std::filesystem::path &path) {
  if (succeeded) return;
  int reason = errno;
  throw std::system_error(reason, std::generic_category(), problem + (" " + path.string()));
}

// An open file, or -1.
struct Descriptor {
  int number = -1;

  Descriptor() = default;
  Descriptor(const Descriptor &) = delete;
  ~Descriptor() {
    if (number >= 0) close(number);
  }

  bool open(const std::filesystem::path &path, int flags, mode_t mode = 0) {
    if (number >= 0) close(number);
    number = ::open(path.c_str(), flags | O_CLOEXEC, mode);
    return number >= 0;
  }
};

// A history that was opened in the place of a closed stream would get what's printed.
inline void fill_closed_streams() {
  for (int stream : {STDIN_FILENO, STDOUT_FILENO, STDERR_FILENO}) {
    if (fcntl(stream, F_GETFD) >= 0) continue;
    check(open("/dev/null", O_RDWR) == stream, "can't open", "/dev/null");
  }
}

// A new file beside a history, under a name that nothing had. That name goes when this does.
class Draft {
 public:
  Descriptor file;

  Draft(const std::filesystem::path &history, mode_t mode) : history_(history) {
    std::random_device random;
    do {
      uint64_t number = uint64_t(random()) << 32 | random();
      path_ = history.parent_path() / (".launcher-draft-" + std::to_string(number));
    } while (!file.open(path_, O_WRONLY | O_CREAT | O_EXCL, mode) && errno == EEXIST);
    check(file.number >= 0, "can't write", history_);
  }

  ~Draft() {
    if (!path_.empty()) unlink(path_.c_str());
  }

  void write(const std::string &text) {
    for (size_t done = 0; done < text.size();) {
      ssize_t size = ::write(file.number, text.data() + done, text.size() - done);
      check(size > 0, "can't write", history_);
      done += size;
    }

    // A network disk may only say that it's full on a close, and the file has to stay open.
    check(close(dup(file.number)) == 0, "can't write", history_);
  }

  // Opens the draft to the same people as the history. The mode comes last, since the group and the
  // access list decide whom it applies to.
  void copy_access(const Descriptor &history) {
    struct stat was;
    check(fstat(history.number, &was) == 0, "can't read", history_);

    // Only root can give a file away. The group doesn't matter if it's treated as everyone else is.
    bool keeps_group = fchown(file.number, was.st_uid, was.st_gid) == 0 ||
                       fchown(file.number, -1, was.st_gid) == 0;
    bool is_group_special = (was.st_mode >> 3 & 7) != (was.st_mode & 7);
    check(keeps_group || !is_group_special, "can't keep the group of", history_);
    check(copy_access_list(history), "can't keep the access list of", history_);
    check(fchmod(file.number, was.st_mode & 07777) == 0, "can't keep the mode of", history_);
  }

  // Unlike a rename, a link can't replace a history that another launcher has just begun. The
  // rename is for a disk that has no links.
  void begin_history() {
    if (link(path_.c_str(), history_.c_str()) != 0 && errno != EEXIST) replace_history();
  }

  void replace_history() {
    check(rename(path_.c_str(), history_.c_str()) == 0, "can't write", history_);
    path_.clear();
  }

 private:
  // If the history has no list, the draft mustn't keep one that it got from its folder.
  bool copy_access_list([[maybe_unused]] const Descriptor &history) {
#ifdef __linux__
    const char *name = "system.posix_acl_access";
    std::string list(XATTR_SIZE_MAX, '\0');
    ssize_t size = fgetxattr(history.number, name, list.data(), list.size());
    if (size >= 0) return fsetxattr(file.number, name, list.data(), size, 0) == 0;
    if (errno != ENODATA) return errno == ENOTSUP;
    return fremovexattr(file.number, name) == 0 || errno == ENODATA;
#else
    return true;
#endif
  }

  std::filesystem::path history_, path_;
};

class HistoryFile {
 public:
  // Saving replaces the file, so it would otherwise replace a link and not the history behind it.
  explicit HistoryFile(const std::filesystem::path &path)
      : path_(std::filesystem::is_symlink(path) ? std::filesystem::canonical(path) : path) {
    // A history in a folder that's out of reach isn't taken for a new one.
    check(access((path_.parent_path() / ".").c_str(), F_OK) == 0, "can't write", path_);
    fill_closed_streams();
  }

  bool exists() const { return std::filesystem::exists(path_); }

  // Makes the file, unless another launcher does so first.
  void begin(const std::string &text) const {
    Draft draft(path_, 0666);
    draft.write(text);
    draft.begin_history();
  }

  // Waits for any other launcher that has the history, and returns its text. Each save writes the
  // whole history, so two launchers would erase each other's trials. The turn lasts until this
  // object or its process ends, however it does.
  std::string wait_for_turn() {
    bool has_waited = false;
    do {
      // A network disk only locks a file that's open for writing, but a history may be read-only.
      check(locked_.open(path_, O_RDWR) || locked_.open(path_, O_RDONLY), "can't read", path_);
      if (flock(locked_.number, LOCK_EX | LOCK_NB) == 0) continue;

      if (!std::exchange(has_waited, true)) {
        std::fputs("launcher: waiting for another launcher that has this history\n", stderr);
      }
      check(flock(locked_.number, LOCK_EX) == 0, "can't lock", path_);
    } while (was_replaced());

    std::ifstream file(path_, std::ios::binary);
    check(bool(file), "can't read", path_);
    return std::string(std::istreambuf_iterator<char>(file), {});
  }

  // The rename means that a launcher that's killed here leaves the last history whole. The draft
  // begins private, and is locked before the rename so that the turn passes to it with no gap.
  void save(const std::string &text) {
    Draft draft(path_, S_IRUSR);
    draft.write(text);
    draft.copy_access(locked_);
    check(flock(draft.file.number, LOCK_EX) == 0, "can't lock", path_);
    draft.replace_history();
    std::swap(locked_.number, draft.file.number);
  }

 private:
  bool was_replaced() const {
    struct stat held, named;
    check(fstat(locked_.number, &held) == 0, "can't read", path_);
    return stat(path_.c_str(), &named) != 0 || held.st_dev != named.st_dev ||
           held.st_ino != named.st_ino;
  }

  std::filesystem::path path_;
  Descriptor locked_;
};
