// The generator's materials, which say how each label looks. The library knows nothing of them.
#pragma once

#include <cmath>
#include <cstdint>

#include <facade.hpp>

#include "picture.hpp"

// A point on a piece, in millimeters from the piece's bottom left corner.
struct Point {
  const facade::Rect &rect;
  int x, y;

  bool is_near_edge(int margin) const {
    return std::min({x, y, rect.width - 1 - x, rect.height - 1 - y}) < margin;
  }

  // Whether it's on a bar of a frame that has this many panes across and up.
  bool is_on_bar(int across, int up, int half_width) const {
    return (x + half_width) % (rect.width / across + 1) < 2 * half_width ||
           (y + half_width) % (rect.height / up + 1) < 2 * half_width;
  }
};

inline uint64_t scramble(uint64_t n) {
  n = (n ^ n >> 31) * 0x9e3779b97f4a7c15u + 1;
  n = (n ^ n >> 29) * 0xbf58476d1ce4e5b9u;
  return n ^ n >> 32;
}

class Materials {
 public:
  explicit Materials(uint64_t seed)
      : brick_(bricks[scramble(seed) % std::size(bricks)]),
        paint_(paints[scramble(seed + 1) % std::size(paints)]),
        seed_(seed) {}

  Color color_at(const facade::Piece &piece, int x, int y) const {
    const Point point{piece.rect, x, y};
    if (piece.kind == facade::Kind::window) return window(piece.label, point);
    if (piece.kind == facade::Kind::door) return door(piece.label, point);
    return solid(piece.label, point);
  }

 private:
  static constexpr Color bricks[] = {0xa8553c, 0x8c4636, 0xc9a16f, 0xb9714e, 0x7a5a4e, 0xd6c4a2, 0x9aa39c};
  static constexpr Color paints[] = {0x24503f, 0x2b4468, 0x7e2628, 0x33363b, 0x2f6f73, 0xb07f25};
  static constexpr Color stone = 0xdfd5c0, white = 0xf3efe6;
  static constexpr Color iron = 0x25282c, steel = 0x8b959b, brass = 0xefd388;

  // Bricks go by their place on the wall, so that courses run on from one piece to the next.
  Color brick(Point p) const {
    const int y = p.rect.y + p.y, course = y / 140, x = p.rect.x + p.x + course % 2 * 180;
    if (y % 140 < 20 || x % 360 < 20) return brick_ * 0.75 + stone * 0.18;
    return brick_ * (0.92 + scramble(course * 4099 + x / 360) % 16 / 100.0);
  }

  Color solid(const std::string &label, Point p) const {
    const int below_top = p.rect.height - p.y;
    if (label == "brick") return brick(p);
    if (label == "pilaster") return brick(p) * (p.rect.width - p.x < 70 ? 0.6 : 0.84);
    if (label == "steps") return stone * (p.y % 167 < 45 ? 0.55 : 0.82);
    if (label == "shutter") return paint_ * (p.is_near_edge(50) || p.y % 110 < 60 ? 1.1 : 0.75);
    if (label == "panel") return paint_ * (p.is_near_edge(90) ? 1 : 0.8);
    if (label == "awning") {
      const double fold = p.y < 150 ? 0.8 : 1.1 - 0.3 * p.y / p.rect.height;
      return ((p.rect.x + p.x) / 220 % 2 ? white : paint_ * 1.3) * fold;
    }
    if (label == "sign") {
      // Each letter is a random pattern of 3 by 4 dots.
      const int x = p.x - p.rect.width / 4, y = p.y - 190;
      const bool is_in_text = x >= 0 && x / 300 < p.rect.width / 600 && y >= 0 && y < 280 && x % 300 < 210;
      const uint64_t dots = scramble(seed_ + x / 300) | 01111;
      if (is_in_text && dots >> (y / 70 * 3 + x % 300 / 70) & 1) return brass;
      return paint_ * (p.is_near_edge(60) ? 0.7 : 1);
    }
    if (label == "cornice" && below_top > 160) {
      return stone * (below_top < 230 || (below_top < 420 && p.x % 400 > 170) ? 0.55 : 0.9);
    }
    return stone * (p.y < 35 ? 0.68 : 1);
  }

  Color glass(Point p) const {
    const bool is_lit = scramble(seed_ + p.rect.x * 31 + p.rect.y) % 8 == 0;
    if (is_lit) return Color(0xf0c673) * (1 - 0.2 * p.y / p.rect.height);
    const double glint = (p.rect.x + p.x + 2 * p.rect.height - p.y) % 1900 < 380 ? 0.2 : 0;
    return Color(0x3d566b) * (0.8 + glint + 0.6 * p.y / p.rect.height);
  }

  Color window(const std::string &label, Point p) const {
    if (label == "display") return p.is_near_edge(70) ? paint_ : glass(p) * 1.15;
    if (label == "steel_window") {
      return p.is_near_edge(50) || p.is_on_bar(p.rect.width / 400 + 1, 4, 16) ? iron : glass(p) * 1.2;
    }
    if (label == "balcony" && p.y < 950 && (p.y > 890 || p.y < 60 || p.x % 130 < 35)) return iron;

    const int radius = p.rect.width / 2, above_spring = p.y - (p.rect.height - radius);
    if (label == "arched_sash" && above_spring > 0) {
      const double distance = std::hypot(p.x - radius, above_spring);
      if (distance > radius) return brick(p);
      if (distance > radius - 70) return white;
    }
    return p.is_near_edge(70) || p.is_on_bar(2, label == "fanlight" ? 1 : 3, 20) ? white : glass(p);
  }

  Color door(const std::string &label, Point p) const {
    if (label == "loading_door") return p.is_near_edge(80) ? iron : steel * (p.y % 260 < 50 ? 0.7 : 1);
    if (std::hypot(p.rect.width - 130 - p.x, p.y - 1000) < 50) return brass;
    if (label == "shop_door" && p.y > 600 && !p.is_near_edge(190)) return glass(p);
    return paint_ * (p.is_near_edge(160) || p.is_on_bar(2, 2, 55) ? 1.15 : 0.8);
  }

  Color brick_, paint_;
  uint64_t seed_;
};
