// A small city generator. It has a street of gray boxes, asks the library to dress each one, and
// draws their fronts, with what can be seen of their right-hand walls.
//
//     street RULES PICTURE.png [SEED]
#include <charconv>
#include <cstring>
#include <iostream>
#include <iterator>

#include <facade.hpp>

#include "lots.hpp"
#include "materials.hpp"
#include "picture.hpp"

namespace {

using facade::Side;

// The view is oblique: what's further from the street is drawn further up and to the right.
constexpr int mm_per_pixel = 16, margin = 2000, ground = 2600;
constexpr double depth_rightward = 0.42, depth_upward = 0.2;

void plot(Picture &picture, double x, double y, double depth, Color color) {
  picture.set(int((margin + x + depth * depth_rightward) / mm_per_pixel),
              int((ground + y + depth * depth_upward) / mm_per_pixel), color);
}

void draw_background(Picture &picture) {
  for (int y = 0; y < picture.height; y++) {
    const double up = double(y) / picture.height;
    const int mm = y * mm_per_pixel;
    Color color = Color(0xf6e7cf) * (1 - up) + Color(0x8fb8d8) * up;
    if (mm < ground + 3000) color = 0xb3ada1;  // the sidewalk
    if (mm < ground - 900) color = 0x8c877e;   // the curb
    if (mm < ground - 1100) color = 0x4b4e54;  // the road
    for (int x = 0; x < picture.width; x++) picture.set(x, y, color);
  }
}

void draw_building(Picture &picture, const Lot &lot, const std::vector<facade::Piece> &pieces,
                   const Materials &materials) {
  const int step = mm_per_pixel / 2;
  for (int depth = 0; depth < lot.block.depth; depth += step) {
    for (int x = 0; x < lot.block.width; x += step) {
      const bool is_edge = std::min({x, depth / 2, lot.block.width - x, (lot.block.depth - depth) / 2}) < 250;
      plot(picture, lot.x + x, lot.block.height, depth, is_edge ? 0xc9c0ad : 0x6c6b6e);
    }
  }

  for (const facade::Piece &piece : pieces) {
    if (piece.side != Side::front && piece.side != Side::right) continue;
    for (int y = 0; y < piece.rect.height; y += step) {
      for (int x = 0; x < piece.rect.width; x += step) {
        const Color color = materials.color_at(piece, x, y);
        const int along = piece.rect.x + x, up = piece.rect.y + y;
        if (piece.side == Side::front) plot(picture, lot.x + along, up, 0, color);
        else plot(picture, lot.end(), up, along, color * 0.72);
      }
    }
  }
}

std::string read_file(const std::string &path) {
  std::ifstream file(path, std::ios::binary);
  if (!file) throw std::runtime_error("can't read " + path);
  return {std::istreambuf_iterator<char>(file), {}};
}

bool read_seed(const char *text, uint64_t &seed) {
  const char *end = text + std::strlen(text);
  const auto [stop, error] = std::from_chars(text, end, seed);
  return error == std::errc() && stop == end;
}

}  // namespace

int main(int argc, char **argv) {
  uint64_t city_seed = 1;
  if (argc < 3 || argc > 4 || (argc == 4 && !read_seed(argv[3], city_seed))) {
    std::cerr << "usage: street RULES PICTURE.png [SEED]\n";
    return 2;
  }

  if (Picture::holds_other_work(argv[2])) {
    std::cerr << "won't draw over " << argv[2] << ", which isn't a PNG\n";
    return 1;
  }

  try {
    const facade::Rules rules(read_file(argv[1]));
    Picture picture(98000 / mm_per_pixel, 23500 / mm_per_pixel);
    draw_background(picture);
    for (const Lot &lot : lots) {
      const uint64_t seed = seed_of(lot, city_seed);
      draw_building(picture, lot, dress(rules, lot, seed), Materials(seed));
    }
    picture.save_halved(argv[2]);
  } catch (const facade::Error &error) {
    std::cerr << argv[1] << ": " << error.what() << "\n";
    return 1;
  } catch (const std::exception &error) {
    std::cerr << error.what() << "\n";
    return 1;
  }
}
