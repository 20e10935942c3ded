// Tests what happens when memory runs out. The library's memory and C++'s both come through here,
// so that they can be counted and refused in the same way on any machine.
#include <cstddef>
#include <cstring>
#include <utility>
#ifdef __GLIBC__
#include <malloc.h>
#endif

#include "launcher/archive.hpp"
#include "support/expect.hpp"

using nightly::Outcome;
using nightly::Search;

static size_t bytes_held = 0, max_bytes = SIZE_MAX;
static size_t blocks_left = SIZE_MAX, blocks_refused = 0;

// Each block begins with its size.
struct alignas(std::max_align_t) Header {
  size_t size;
};

static void *resize(void *block, size_t size) {
  Header *header = block ? static_cast<Header *>(block) - 1 : nullptr;
  size_t others = bytes_held - (header ? header->size : 0);
  if (others + size > max_bytes || blocks_left == 0) return blocks_refused++, nullptr;
  blocks_left--;

  header = static_cast<Header *>(std::realloc(header, sizeof(Header) + size));
  EXPECT(header != nullptr);
  header->size = size;
  bytes_held = others + size;
  return header + 1;
}

static void *allocate(size_t size) { return resize(nullptr, size); }

static void *allocate_zeros(size_t size) {
  void *block = allocate(size);
  return block ? std::memset(block, 0, size) : nullptr;
}

[[gnu::noinline]] static void release(void *block) {
  if (!block) return;
  Header *header = static_cast<Header *>(block) - 1;
  bytes_held -= header->size;
  std::free(header);
}

void *operator new(size_t size) {
  if (void *block = allocate(size)) return block;
  throw std::bad_alloc();
}

void operator delete(void *block) noexcept { release(block); }
void operator delete(void *block, size_t) noexcept { release(block); }

// Any other kind of error ends the test.
template <class Call>
static bool runs_out(Call call) {
  try {
    call();
  } catch (const nightly::Error &error) {
    return std::strcmp(error.what(), "Memory") == 0;
  }
  return false;
}

static void a_search_can_be_saved_after_memory_runs_out() {
  Search search(nightlies(100000));
  for (int trial = 0; trial < 30; trial++) search.record(trial * 3000, Outcome::clean);
  const std::vector<double> quotes(100000, 5);

  max_bytes = bytes_held + 25000000;
  const std::string saved = search.save();
  for (int round = 0; round < 10; round++) EXPECT(runs_out([&] { search.next_trial(quotes, 1); }));
  EXPECT(search.save() == saved && search.history().size() == 30);

  max_bytes = bytes_held;
  EXPECT(runs_out([&] { search.builds(); }) && runs_out([&] { search.history(); }));
  max_bytes = SIZE_MAX;
}

// Lets a call have no blocks, then one, and so on until it gets all that it asks for. `check` runs
// after each try that ran out, and is told whether that left as much memory free as there was.
template <class Call, class Check>
static void starve(Call call, Check check) {
  for (size_t blocks = 0;; blocks++) {
    const size_t held = bytes_held;
    blocks_left = blocks, blocks_refused = 0;
    bool ran_out = runs_out(call);
    blocks_left = SIZE_MAX;
    EXPECT(ran_out == (blocks_refused > 0));
    if (!ran_out) return;
    check(bytes_held == held);
  }
}

// The names are too long for a string to hold without a block of its own.
static std::vector<nightly::Build> long_named(int count) {
  std::vector<nightly::Build> builds = nightlies(count);
  for (nightly::Build &build : builds) build.name += " of the nightly channel";
  return builds;
}

// Each call is tried with good arguments and with bad ones, since a refusal takes memory too.
static void every_call_runs_out_cleanly(int count, std::optional<int64_t> stray_rarity) {
  const std::vector<nightly::Build> builds = long_named(count), no_builds;
  const std::vector<double> quotes(count, 5);
  Search search(builds);
  search.set_stray_rarity(stray_rarity);
  for (int run = 0; run < 30; run++) {
    search.record(1, Outcome::clean);
    for (int bad : {5, count - 1}) search.record(bad, run % 3 ? Outcome::clean : Outcome::crash);
  }

  std::string saved = search.save();
  auto costs_nothing = [&](bool is_as_free) { EXPECT(is_as_free && search.save() == saved); };
  starve([&] { search.save(); }, costs_nothing);
  starve([&] { search.builds(); }, costs_nothing);
  starve([&] { search.history(); }, costs_nothing);
  starve([&] { search.runs(); }, costs_nothing);
  starve([&] { search.chances(); }, costs_nothing);
  starve([&] { search.stray_rarity(); }, costs_nothing);
  for (double level : {0.95, 2.0}) starve([&] { search.report(level); }, costs_nothing);
  for (int size : {0, 1, 4}) starve([&] { search.report_likeliest(size); }, costs_nothing);
  for (double run : {1, 0}) starve([&] { search.next_trial(quotes, run); }, costs_nothing);

  starve([&] { search.set_stray_rarity(1); }, costs_nothing);
  starve([&] { search.record(-1, Outcome::clean); }, costs_nothing);
  starve([&] { search.record(0, Outcome(9)); }, costs_nothing);
  for (int trial = 0; trial < 200; trial++) {
    starve([&] { search.record(0, Outcome::clean); }, costs_nothing);
    saved = search.save();
  }

  // README.md says that these may cost memory.
  auto may_cost = [](bool) {};
  const std::string cut_short = saved.substr(0, saved.size() - 1);
  for (auto *list : {&builds, &no_builds}) starve([&] { Search{*list}; }, may_cost);
  for (auto *text : {&std::as_const(saved), &cut_short}) {
    starve([&] { Search::resume(*text); }, may_cost);
  }

  Search moved = std::move(search);
  starve([&] { search.stray_rarity(); }, [](bool is_as_free) { EXPECT(is_as_free); });
}

// glibc may keep freed blocks to itself, where they still count against the process's limit.
static void the_process_gets_its_memory_back() {
#ifdef __GLIBC__
  Search search(nightlies(100000));
  const std::vector<double> quotes(100000, 5);
  auto process_size = [] { return mallinfo2().arena + mallinfo2().hblkhd; };
  for (size_t megabytes = 1; megabytes < 60; megabytes += 3) {
    malloc_trim(0);
    const size_t size = process_size();
    max_bytes = bytes_held + megabytes * 1000000;
    EXPECT(runs_out([&] { search.next_trial(quotes, 1); }));
    max_bytes = SIZE_MAX;

    // The error itself takes a small block.
    EXPECT(process_size() <= size + 8192);
  }
#endif
}

int main() {
  static const nightly_Allocator allocator{allocate, allocate_zeros, resize, release};
  nightly_use_allocator(&allocator);

  the_process_gets_its_memory_back();
  for (int count : {10, 300}) {
    every_call_runs_out_cleanly(count, std::nullopt);
    every_call_runs_out_cleanly(count, 100);
  }
  a_search_can_be_saved_after_memory_runs_out();
}
