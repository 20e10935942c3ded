// Runs the launcher one system call at a time, and looks at its folder, for the tests. A launcher
// that was killed there would leave just what's seen. This needs Linux.
#pragma once

#include <fcntl.h>
#include <sys/ptrace.h>
#include <sys/stat.h>
#include <sys/wait.h>
#include <sys/xattr.h>
#include <unistd.h>

#include <csignal>
#include <filesystem>
#include <fstream>
#include <iterator>
#include <map>
#include <tuple>
#include <vector>

#include "expect.hpp"

constexpr const char *access_list_name = "system.posix_acl_access";

struct Entry {
  ino_t inode;
  mode_t mode;
  uid_t owner;
  gid_t group;
  std::string access_list;
  std::string text;  // For a link, it's where that points.

  auto access() const { return std::tie(mode, owner, group, access_list); }
  bool operator==(const Entry &other) const {
    return inode == other.inode && access() == other.access() && text == other.text;
  }
};

using Folder = std::map<std::string, Entry>;

// Returns what's in the current folder.
inline Folder look() {
  Folder folder;
  for (const auto &item : std::filesystem::directory_iterator(".")) {
    struct stat status;
    EXPECT(lstat(item.path().c_str(), &status) == 0);
    std::string text;
    if (S_ISLNK(status.st_mode)) text = std::filesystem::read_symlink(item.path());
    if (S_ISREG(status.st_mode)) {
      std::ifstream file(item.path(), std::ios::binary);
      text.assign(std::istreambuf_iterator<char>(file), {});
    }
    char list[256];
    ssize_t size = lgetxattr(item.path().c_str(), access_list_name, list, sizeof list);
    folder[item.path().filename()] = {status.st_ino, status.st_mode, status.st_uid, status.st_gid,
                                      std::string(list, std::max<ssize_t>(size, 0)), text};
  }
  return folder;
}

inline void empty_the_folder() {
  for (const auto &[name, entry] : look()) std::filesystem::remove_all(name);
}

// A launcher that only runs while one of these methods does.
class Launcher {
 public:
  static inline std::string program;

  Launcher(const std::string &history, int max_trials) {
    EXPECT(pipe2(errors_, O_CLOEXEC | O_NONBLOCK) == 0);
    std::string count = std::to_string(max_trials);
    if ((id_ = fork()) == 0) {
      dup2(open("/dev/null", O_WRONLY), STDOUT_FILENO);
      dup2(errors_[1], STDERR_FILENO);
      alarm(60);
      EXPECT(ptrace(PTRACE_TRACEME, 0, nullptr, nullptr) == 0);
      execl(program.c_str(), "launcher", history.c_str(), count.c_str(), nullptr);
      _exit(127);
    }
    EXPECT(waitpid(id_, &status_, 0) == id_ && WIFSTOPPED(status_));
    EXPECT(ptrace(PTRACE_SETOPTIONS, id_, nullptr, PTRACE_O_EXITKILL) == 0);
  }

  Launcher(const Launcher &) = delete;
  ~Launcher() { close(errors_[0]), close(errors_[1]); }

  // Runs to the start or the end of the next system call. Returns false once the launcher has
  // ended, which has to be with success.
  bool step() {
    if (WIFEXITED(status_)) return false;
    EXPECT(ptrace(PTRACE_SYSCALL, id_, nullptr, nullptr) == 0 && waitpid(id_, &status_, 0) == id_);
    if (WIFSTOPPED(status_) && WSTOPSIG(status_) == SIGTRAP) return true;

    if (status_ != 0) std::cerr << errors();
    EXPECT(status_ == 0);
    return false;
  }

  void finish() {
    while (step()) {}
  }

  // Returns what it has written to standard error since this was last called.
  std::string errors() {
    char text[4096];
    return std::string(text, std::max<ssize_t>(read(errors_[0], text, sizeof text), 0));
  }

 private:
  pid_t id_;
  int status_ = 0, errors_[2];
};
