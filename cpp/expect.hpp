// Helpers for the C++ tests.
#pragma once

#include <cstdio>
#include <cstdlib>
#include <optional>

#include <facade.hpp>

#define EXPECT(condition)                                                 \
  do {                                                                    \
    if (!(condition)) {                                                   \
      std::printf("%s:%d: failed: %s\n", __FILE__, __LINE__, #condition); \
      std::exit(1);                                                       \
    }                                                                     \
  } while (false)

template <class Exception = facade::Error, class Call>
Exception thrown_by(Call call) {
  std::optional<Exception> thrown;
  try {
    call();
  } catch (const Exception &exception) {
    thrown = exception;
  }
  EXPECT(thrown);
  return *thrown;
}
