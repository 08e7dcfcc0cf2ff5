// A picture in memory, which can be saved as a PNG.
#pragma once

#include <algorithm>
#include <cstdint>
#include <filesystem>
#include <fstream>
#include <stdexcept>
#include <string>
#include <string_view>
#include <vector>

struct Color {
  double red, green, blue;

  constexpr Color(uint32_t hex) : red(hex >> 16), green(hex >> 8 & 255), blue(hex & 255) {}
  constexpr Color(double red, double green, double blue) : red(red), green(green), blue(blue) {}
  Color operator*(double k) const { return {red * k, green * k, blue * k}; }
  Color operator+(Color other) const { return {red + other.red, green + other.green, blue + other.blue}; }
};

class Picture {
 public:
  const int width, height;

  Picture(int width, int height) : width(width), height(height), samples_(size_t(3) * width * height) {}

  // Row 0 is the bottom. A pixel outside the picture is left out.
  void set(int x, int y, Color color) {
    if (x < 0 || x >= width || y < 0 || y >= height) return;
    uint8_t *sample = &samples_[3 * (size_t(y) * width + x)];
    for (double value : {color.red, color.green, color.blue}) *sample++ = uint8_t(std::min(value, 255.0));
  }

  // Whether it's an ordinary file that isn't empty, and can't be seen to be a PNG. A pipe or a device
  // has nothing to lose, and reading from one could wait forever.
  static bool holds_other_work(const std::string &path) {
    std::error_code error;
    if (!std::filesystem::is_regular_file(path, error) || std::filesystem::is_empty(path, error)) return false;

    std::string start(signature.size(), '\0');
    std::ifstream(path, std::ios::binary).read(start.data(), start.size());
    return start != signature;
  }

  // Saves it at half its size, which smooths its edges. The pixels aren't compressed.
  void save_halved(const std::string &path) const {
    std::string rows;
    for (int y = height / 2 - 1; y >= 0; y--) {
      rows += '\0';  // The row has no filter.
      for (int x = 0; x < width / 2; x++) {
        for (int channel = 0; channel < 3; channel++) {
          const uint8_t *low = &samples_[6 * (size_t(y) * width + x) + channel], *high = low + 3 * width;
          rows += char((low[0] + low[3] + high[0] + high[3]) / 4);
        }
      }
    }

    const std::string rgb("\x08\x02\0\0\0", 5);
    std::ofstream file(path, std::ios::binary);
    file << signature << chunk("IHDR" + big_endian(width / 2) + big_endian(height / 2) + rgb)
         << chunk("IDAT" + stored(rows)) << chunk("IEND");
    file.close();
    if (!file) throw std::runtime_error("can't write " + path);
  }

 private:
  static constexpr std::string_view signature = "\x89PNG\r\n\x1a\n";

  static std::string big_endian(uint32_t n) { return {char(n >> 24), char(n >> 16), char(n >> 8), char(n)}; }

  static std::string chunk(const std::string &type_and_data) {
    uint32_t crc = ~0u;
    for (uint8_t byte : type_and_data) {
      crc ^= byte;
      for (int bit = 0; bit < 8; bit++) crc = crc >> 1 ^ (crc & 1) * 0xedb88320u;
    }
    return big_endian(type_and_data.size() - 4) + type_and_data + big_endian(~crc);
  }

  // Wraps bytes as a zlib stream.
  static std::string stored(const std::string &bytes) {
    std::string stream = "\x78\x01";
    for (size_t at = 0; at < bytes.size(); at += 65535) {
      const size_t size = std::min<size_t>(65535, bytes.size() - at);
      stream += {char(at + size == bytes.size()), char(size), char(size >> 8), char(~size), char(~size >> 8)};
      stream.append(bytes, at, size);
    }

    uint32_t low = 1, high = 0;
    for (uint8_t byte : bytes) {
      low = (low + byte) % 65521;
      high = (high + low) % 65521;
    }
    return stream + big_endian(high << 16 | low);
  }

  std::vector<uint8_t> samples_;
};
