# Builds dist/libfacade.a, with its headers in dist/include, and the C++ programs that call it.

CFLAGS = -O2 -fPIC
CXXFLAGS = -O2 -std=c++17 -Wall -Wextra
LINK = $(CXX) $(CXXFLAGS) -Idist/include $< dist/libfacade.a -pthread -o $@

dist/street: demo/street.cpp $(wildcard demo/*.hpp) dist/libfacade.a
	$(LINK)

dist/libfacade.a: facade.stet $(wildcard core/*.stet) cpp/facade.hpp
	stet build --lib c facade.stet -o dist/c
	$(CC) $(CFLAGS) -c dist/c/facade_rt.c -o dist/c/facade_rt.o
	$(CC) $(CFLAGS) -c dist/c/facade_try.c -o dist/c/facade_try.o
	mkdir -p dist/include
	cp cpp/facade.hpp dist/c/facade.h dist/c/facade_rt.h dist/include
	cp dist/c/libfacade.a $@
	$(AR) rs $@ dist/c/facade_rt.o dist/c/facade_try.o

dist/%_test: cpp/%_test.cpp cpp/expect.hpp cpp/town.hpp dist/libfacade.a
	$(LINK)

dist/street_test: $(wildcard demo/*.hpp)
