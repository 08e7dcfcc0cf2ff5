// The library's C++17 interface. All lengths are in millimeters.
#pragma once

#include <cstdint>
#include <exception>
#include <functional>
#include <memory>
#include <new>
#include <optional>
#include <stdexcept>
#include <string>
#include <string_view>
#include <utility>
#include <vector>

#include "facade.h"

// GCC warns of each struct that holds one of facade.h's, since those have hidden visibility.
#pragma GCC diagnostic push
#pragma GCC diagnostic ignored "-Wattributes"

namespace facade {

// Right and left are as seen by someone who faces the front from outside.
enum class Side {
  front = facade_Side_front,
  right = facade_Side_right,
  back = facade_Side_back,
  left = facade_Side_left,
};

enum class Kind { solid = facade_Kind_solid, window = facade_Kind_window, door = facade_Kind_door };

// A plain box. The front and the back are `width` wide, and the other two walls `depth`.
struct Block {
  int32_t width, depth, height;
};

// A rectangle on a wall, measured from the wall's bottom left corner as seen from outside.
struct Rect {
  int32_t x, y, width, height;
};

struct Piece {
  std::string label;
  Kind kind;
  Side side;
  Rect rect;
};

inline bool operator==(const Rect &a, const Rect &b) {
  return a.x == b.x && a.y == b.y && a.width == b.width && a.height == b.height;
}

inline bool operator==(const Piece &a, const Piece &b) {
  return a.label == b.label && a.kind == b.kind && a.side == b.side && a.rect == b.rect;
}

// A building's pieces, with its floors and bays. Those are in the order of their first pieces.
struct Layout {
  // A floor or a bay.
  struct Region {
    Side side;
    std::string_view rule;
    Rect rect;
    int32_t number;
    // Keeps `rule` alive. A copy of the name in each of a wall's bays could fill the memory.
    std::shared_ptr<const void> owner;
  };

  struct Piece : facade::Piece {
    // Positions in `floors` and `bays`, and not their numbers. Each is empty if it's in none.
    std::optional<size_t> floor, bay;
  };

  std::vector<Piece> pieces;
  std::vector<Region> floors, bays;
};

// What the generator knows about a block's place in the city. Each is asked about a wall once at
// most, on the calling thread. An exception from one comes out of the call that asked.
struct Surroundings {
  std::function<bool(Side)> faces_street;
  // The parts of the wall that neighbors touch. They may overlap, and reach past its edges.
  std::function<std::vector<Rect>(Side)> contacts;
};

enum class ErrorKind {
  bad_rules = facade_ProblemKind_bad_rules,
  endless_rule = facade_ProblemKind_endless_rule,
  unknown_style = facade_ProblemKind_unknown_style,
  bad_geometry = facade_ProblemKind_bad_geometry,
  no_fit = facade_ProblemKind_no_fit,
  too_much_work = facade_ProblemKind_too_much_work,
};

// what() is for the artist. `rule` is empty and `line` is 0 where no rule or line is at fault.
struct Error : std::runtime_error {
  ErrorKind kind;
  std::string rule;
  int64_t line;

  explicit Error(const facade_Problem &problem)
      : std::runtime_error((problem.line ? "line " + std::to_string(problem.line) + ": " : "") +
                           std::string(problem.message.data, problem.message.size)),
        kind(ErrorKind(problem.kind)),
        rule(problem.rule.data, problem.rule.size),
        line(problem.line) {}
};

namespace detail {

// Owns all that the library allocates in the calls that are made with it.
struct Heap {
  facade_Heap raw{};

  Heap() = default;
  Heap(const Heap &) = delete;
  Heap &operator=(const Heap &) = delete;
  ~Heap() { facade_free_heap(&raw); }
};

inline facade_Bytes bytes(std::string_view text) {
  return {reinterpret_cast<const uint8_t *>(text.empty() ? "" : text.data()), text.size()};
}

inline void throw_if_stopped(facade_TryStatus status) {
  if (status == facade_OUT_OF_MEMORY) throw std::bad_alloc();
  if (status != facade_RETURNED) throw std::logic_error(facade_stopped());
}

// Answers the library's callbacks. An exception can't pass through the library on every platform,
// so it waits here until the call is over, and the generator isn't asked anything more.
struct Answers {
  const Surroundings &surroundings;
  std::exception_ptr exception{};
  std::vector<facade_Contact> lent[4]{};

  static bool faces_street(void *context, facade_Side side) noexcept {
    Answers &self = *static_cast<Answers *>(context);
    try {
      return !self.exception && self.surroundings.faces_street(Side(side));
    } catch (...) {
      self.exception = std::current_exception();
      return false;
    }
  }

  static facade_ContactList contacts(void *context, facade_Side side) noexcept {
    Answers &self = *static_cast<Answers *>(context);
    std::vector<facade_Contact> &list = self.lent[side];
    try {
      if (!self.exception) {
        for (Rect rect : self.surroundings.contacts(Side(side))) {
          list.push_back({rect.x, rect.y, rect.width, rect.height});
        }
      }
    } catch (...) {
      self.exception = std::current_exception();
    }
    return {list.data(), list.size(), 0};
  }
};

// All that's copied lies inside its wall, so its numbers fit in 32 bits too.
inline Rect copy_rect(const facade_Rect &rect) {
  return {int32_t(rect.x), int32_t(rect.y), int32_t(rect.width), int32_t(rect.height)};
}

inline Piece copy_piece(const facade_Piece &piece, Side side) {
  return {std::string(piece.label.data, piece.label.size), Kind(piece.kind), side, copy_rect(piece.rect)};
}

inline size_t count_pieces(const facade_FacadeList &facades) {
  size_t count = 0;
  for (size_t i = 0; i < facades.size; i++) count += facades.data[i].pieces.size;
  return count;
}

inline void add_wall(Layout &layout, const facade_Facade &facade, const std::shared_ptr<const void> &owner) {
  const Side side = Side(facade.wall.side);

  // Each region is copied when its first piece is. This has where they went.
  std::vector<std::optional<size_t>> positions(facade.regions.size);
  const auto position_in = [&](std::vector<Layout::Region> &copies, auto index) -> std::optional<size_t> {
    if (!index.is_some) return std::nullopt;

    std::optional<size_t> &position = positions[index.value];
    if (!position) {
      const facade_Region &region = facade.regions.data[index.value];
      position = copies.size();
      copies.push_back(
          {side, {region.rule.data, region.rule.size}, copy_rect(region.rect), int32_t(region.number), owner});
    }
    return position;
  };

  for (size_t i = 0; i < facade.pieces.size; i++) {
    const facade_Piece &piece = facade.pieces.data[i];
    layout.pieces.push_back({copy_piece(piece, side), position_in(layout.floors, piece.within.floor),
                             position_in(layout.bays, piece.within.bay)});
  }
}

}  // namespace detail

// An artist's rules. They never change, so copies are cheap and threads may share them.
class Rules {
 public:
  // Throws Error if the text has a mistake, or a rule that could never end.
  explicit Rules(std::string_view text) {
    auto parsed = std::make_shared<Parsed>();
    detail::throw_if_stopped(
        facade_try_Rules_parse(&parsed->heap.raw, detail::bytes(text), &parsed->result));
    if (parsed->result.kind == facade_RulesOrProblem_failed) throw Error(parsed->result.failed);
    parsed_ = std::move(parsed);
  }

  // Declaring these leaves out the moves, so that no Rules is ever empty.
  Rules(const Rules &) = default;
  Rules &operator=(const Rules &) = default;

  // Returns rules that give each building with left and right exchanged, and leaves these as they are.
  // It's as cheap as a copy. The surroundings and the results are still about the walls as they stand.
  [[nodiscard]] Rules mirrored() const {
    Rules other = *this;
    other.is_mirrored_ = !is_mirrored_;
    return other;
  }

  // Covers the block's four walls, starting each from the rule that `style` names, or throws Error.
  // `max_steps` limits the time and the memory that one wall can take.
  std::vector<Piece> generate(std::string_view style, Block block, uint64_t seed,
                              const Surroundings &surroundings,
                              uint32_t max_steps = facade_default_max_steps) const {
    const std::shared_ptr<const Parsed> parsed = parsed_;  // A callback may assign to *this.
    detail::Heap heap;
    const facade_FacadeList facades =
        parsed->generate(heap, style, block, seed, surroundings, max_steps, is_mirrored_);

    std::vector<Piece> pieces;
    pieces.reserve(detail::count_pieces(facades));
    for (size_t i = 0; i < facades.size; i++) {
      const facade_Facade &facade = facades.data[i];
      for (size_t j = 0; j < facade.pieces.size; j++) {
        pieces.push_back(detail::copy_piece(facade.pieces.data[j], Side(facade.wall.side)));
      }
    }
    return pieces;
  }

  // Gives the same pieces as generate, with the floors and the bays that they're in.
  Layout lay_out(std::string_view style, Block block, uint64_t seed, const Surroundings &surroundings,
                 uint32_t max_steps = facade_default_max_steps) const {
    const std::shared_ptr<const Parsed> parsed = parsed_;  // A callback may assign to *this.
    detail::Heap heap;
    const facade_FacadeList facades =
        parsed->generate(heap, style, block, seed, surroundings, max_steps, is_mirrored_);

    // Each layout counts its own regions' references, so that threads don't fight over one count.
    const std::shared_ptr<const void> owner = std::make_shared<std::shared_ptr<const Parsed>>(parsed);
    Layout layout;
    layout.pieces.reserve(detail::count_pieces(facades));
    for (size_t i = 0; i < facades.size; i++) detail::add_wall(layout, facades.data[i], owner);
    return layout;
  }

 private:
  struct Parsed {
    detail::Heap heap;
    facade_RulesOrProblem result;

    // The walls last as long as `walls_heap` does.
    facade_FacadeList generate(detail::Heap &walls_heap, std::string_view style, Block block, uint64_t seed,
                               const Surroundings &surroundings, uint32_t max_steps, bool is_mirrored) const {
      const facade_Block box{block.width, block.depth, block.height};
      detail::Answers answers{surroundings};
      facade_FacadeListOrProblem walls;
      const facade_TryStatus status = facade_try_Rules_generate(
          &walls_heap.raw, &result.ok, detail::bytes(style), &box, seed, max_steps,
          detail::Answers::faces_street, &answers, detail::Answers::contacts, &answers, is_mirrored, &walls);

      if (answers.exception) std::rethrow_exception(answers.exception);
      detail::throw_if_stopped(status);
      if (walls.kind == facade_FacadeListOrProblem_failed) throw Error(walls.failed);
      return walls.ok;
    }
  };

  std::shared_ptr<const Parsed> parsed_;
  bool is_mirrored_ = false;
};

}  // namespace facade

#pragma GCC diagnostic pop
