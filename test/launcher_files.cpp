// Tests what the launcher does to its folder, at every moment. It's given the launcher's path, and
// runs in an empty folder.
#include <set>

#include "support/watched_launcher.hpp"

namespace fs = std::filesystem;

// What a history has after 1, 2, 3 and 4 trials, at that index.
static std::string after[5];

static void learn_the_histories() {
  for (int trials = 1; trials < 5; trials++) {
    Launcher("hunt", 1).finish();
    after[trials] = look().at("hunt").text;
  }
  empty_the_folder();
}

static void write_file(const std::string &name, const std::string &text) {
  EXPECT(bool(std::ofstream(name) << text << std::flush));
}

// Returns every other name that's in the folder at some moment of a hunt.
static std::set<std::string> names_in_use() {
  std::set<std::string> names;
  for (Launcher launcher("hunt", 2); launcher.step();) {
    for (const auto &[name, entry] : look()) names.insert(name);
  }
  names.erase("hunt");
  empty_the_folder();
  return names;
}

// Makes trials until the history has 3. Nothing else may change meanwhile, or be there afterward.
static void expect_only_its_history_changes(const std::string &history, int trials) {
  const Folder before = look();
  for (Launcher launcher(history, trials); launcher.step();) {
    Folder now = look();
    for (const auto &[name, entry] : before) {
      EXPECT(now.count(name) && (name == history || now.at(name) == entry));
    }

    // Whatever it holds can be resumed.
    if (now.count(history)) {
      const std::string &text = now.at(history).text;
      EXPECT(text == after[1] || text == after[2] || text == after[3] ||
             (!before.count(history) && text.find("\"trials\":[]}") != std::string::npos));
    }
  }

  Folder now = look();
  EXPECT(now.at(history).text == after[3]);
  for (const auto &[name, entry] : now) EXPECT(name == history || before.count(name));
}

static void no_other_file_is_touched() {
  void (*const neighbors[])(const std::string &) = {
      [](const std::string &name) { write_file(name, after[4]); },
      [](const std::string &name) { write_file(name, ""); },
      [](const std::string &name) { fs::create_symlink("keep", name); },
      [](const std::string &name) { fs::create_symlink("nowhere", name); },
      [](const std::string &name) { fs::create_hard_link("keep", name); },
      [](const std::string &name) { fs::create_directory(name); },
  };

  for (const std::string &name : names_in_use()) {
    for (auto make_neighbor : neighbors) {
      for (bool is_resumed : {false, true}) {
        write_file("keep", after[4]);
        make_neighbor(name);
        if (is_resumed) write_file("hunt", after[1]);
        expect_only_its_history_changes("hunt", is_resumed ? 2 : 3);
        empty_the_folder();
      }
    }
  }
}

static void a_history_can_have_any_name() {
  std::set<std::string> names = names_in_use();
  names.insert({".hidden", "a b", std::string(pathconf(".", _PC_NAME_MAX), 'x')});
  expect_only_its_history_changes("hunt", 3);
  for (const std::string &name : names) expect_only_its_history_changes(name, 3);
  empty_the_folder();
}

// Stops one launcher at each moment in turn, and runs a second until it ends or says that it waits.
static void two_launchers_lose_no_trial(const std::string &second_history, bool is_resumed) {
  for (int moment = 0, has_more = true; has_more; moment++) {
    if (is_resumed) write_file("hunt", after[1]);
    Launcher first("hunt", 2), second(second_history, 1);
    for (int step = 0; step < moment; step++) has_more = first.step();
    while (second.step()) {
      if (second.errors().empty()) continue;
      EXPECT(second_history == "hunt");
      break;
    }
    first.finish();
    second.finish();

    Folder now = look();
    EXPECT(now.at("hunt").text == after[is_resumed + 2 + (second_history == "hunt")]);
    EXPECT(second_history == "hunt" || now.at(second_history).text == after[1]);
    empty_the_folder();
  }
}

// Whoever opens a file can read what's written to it later. So at every moment, even an empty draft
// has to be just as open as the history, or else be its owner's alone.
static void expect_its_access_is_kept() {
  const Entry before = look().at("hunt");
  for (Launcher launcher("hunt", 2); launcher.step();) {
    Folder now = look();
    EXPECT(now.at("hunt").access() == before.access());
    for (const auto &[name, entry] : now) {
      EXPECT(entry.access() == before.access() || (entry.mode & 077) == 0);
    }
  }
  EXPECT(look().at("hunt").text == after[3]);
  empty_the_folder();
}

static void saving_keeps_the_mode() {
  for (mode_t mask : {0, 022, 027, 077}) {
    umask(mask);
    Launcher("hunt", 1).finish();
    EXPECT((look().at("hunt").mode & 07777) == (0666 & ~mask));
    empty_the_folder();

    for (mode_t mode : {0400, 0444, 0600, 0604, 0640, 0660, 0664, 0666, 0700, 0777, 02750, 01600}) {
      write_file("hunt", after[1]);
      EXPECT(chmod("hunt", mode) == 0);
      expect_its_access_is_kept();
    }
  }
}

// The same bits would show a history to other people if its group changed. Only root can try every
// owner and group here.
static void saving_keeps_the_owner_and_the_group() {
  std::vector<gid_t> groups(getgroups(0, nullptr));
  EXPECT(getgroups(groups.size(), groups.data()) >= 0);
  if (geteuid() == 0) groups = {0, 4321};
  for (gid_t group : groups) {
    write_file("hunt", after[1]);
    EXPECT(chown("hunt", geteuid() == 0 ? 1234 : -1, group) == 0 && chmod("hunt", 0640) == 0);
    expect_its_access_is_kept();
  }
}

// With an access list, the group's bits only limit what that gives. A new file gets its folder's.
static void saving_keeps_the_access_list() {
  // The owner may read and write, and user 1234 may read. The group and the others may do neither.
  const struct {
    uint32_t version = 2;
    struct {
      uint16_t tag, permissions;
      uint32_t id;
    } entries[5] = {{1, 6, ~0u}, {2, 4, 1234}, {4, 0, ~0u}, {16, 4, ~0u}, {32, 0, ~0u}};
  } list;

  write_file("hunt", after[1]);
  if (setxattr("hunt", access_list_name, &list, sizeof list, 0) != 0) {
    EXPECT(errno == ENOTSUP);
    std::puts("This disk has no access lists.");
    return empty_the_folder();
  }
  expect_its_access_is_kept();

  write_file("hunt", after[1]);
  EXPECT(chmod("hunt", 0640) == 0);
  EXPECT(setxattr(".", "system.posix_acl_default", &list, sizeof list, 0) == 0);
  expect_its_access_is_kept();
  EXPECT(removexattr(".", "system.posix_acl_default") == 0);
}

int main(int count, char **arguments) {
  EXPECT(count == 2 && look().empty());
  Launcher::program = arguments[1];
  learn_the_histories();

  no_other_file_is_touched();
  a_history_can_have_any_name();
  saving_keeps_the_mode();
  saving_keeps_the_owner_and_the_group();
  saving_keeps_the_access_list();
  for (bool is_resumed : {false, true}) {
    two_launchers_lose_no_trial("hunt", is_resumed);
    two_launchers_lose_no_trial("other", is_resumed);
  }
}
