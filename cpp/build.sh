# For the scripts in test/. It builds the library in the folder $out, and defines `compile NAME`,
# which builds cpp/NAME.cpp there.
stet build nightly.stet --lib c -o $out
cc -O2 -c $out/nightly_rt.c -o $out/nightly_rt.o
cc -O2 -c $out/nightly_try.c -o $out/nightly_try.o

compile() {
  name=$1
  shift
  c++ -std=c++17 -O2 -Wall -Wextra -Werror "$@" -I$out "cpp/$name.cpp" \
    $out/nightly_rt.o $out/nightly_try.o $out/libnightly.a -pthread -o "$out/$name"
}
