#pragma once

#include <cstdlib>
#include <iostream>

#define EXPECT(condition) expect((condition), #condition, __FILE__, __LINE__)

inline void expect(bool holds, const char *condition, const char *file, int line) {
  if (holds) return;
  std::cerr << file << ":" << line << ": failed: " << condition << "\n";
  std::exit(1);
}
