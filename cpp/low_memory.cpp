// Tests what happens when memory runs out. The library's memory and C++'s both come through here,
// so that they can be counted and refused in the same way on any machine.
#include <cstddef>
#include <cstring>

#include "archive.hpp"
#include "expect.hpp"

using nightly::Outcome;
using nightly::Search;

static size_t bytes_held = 0, max_bytes = SIZE_MAX;

// Each block begins with its size.
struct alignas(std::max_align_t) Header {
  size_t size;
};

static void *resize(void *block, size_t size) {
  Header *header = block ? static_cast<Header *>(block) - 1 : nullptr;
  size_t others = bytes_held - (header ? header->size : 0);
  if (others + size > max_bytes) return nullptr;

  header = static_cast<Header *>(std::realloc(header, sizeof(Header) + size));
  EXPECT(header != nullptr);
  header->size = size;
  bytes_held = others + size;
  return header + 1;
}

static void *allocate(size_t size) { return resize(nullptr, size); }

static void *allocate_zeros(size_t size) {
  void *block = allocate(size);
  return block ? std::memset(block, 0, size) : nullptr;
}

[[gnu::noinline]] static void release(void *block) {
  if (!block) return;
  Header *header = static_cast<Header *>(block) - 1;
  bytes_held -= header->size;
  std::free(header);
}

void *operator new(size_t size) {
  if (void *block = allocate(size)) return block;
  throw std::bad_alloc();
}

void operator delete(void *block) noexcept { release(block); }
void operator delete(void *block, size_t) noexcept { release(block); }

// Any other kind of error ends the test.
template <class Call>
static bool runs_out(Call call) {
  try {
    call();
  } catch (const nightly::Error &error) {
    return std::strcmp(error.what(), "Memory") == 0;
  }
  return false;
}

static void a_search_can_be_saved_after_memory_runs_out() {
  Search search(nightlies(100000));
  for (int trial = 0; trial < 30; trial++) search.record(trial * 3000, Outcome::clean);
  const std::vector<double> quotes(100000, 5);

  max_bytes = bytes_held + 25000000;
  const std::string saved = search.save();
  for (int round = 0; round < 10; round++) EXPECT(runs_out([&] { search.next_trial(quotes, 1); }));
  EXPECT(search.save() == saved && search.history().size() == 30);

  max_bytes = bytes_held;
  EXPECT(runs_out([&] { search.builds(); }) && runs_out([&] { search.history(); }));
  max_bytes = SIZE_MAX;
}

int main() {
  static const nightly_Allocator allocator{allocate, allocate_zeros, resize, release};
  nightly_use_allocator(&allocator);

  a_search_can_be_saved_after_memory_runs_out();
}
