# Each script in test/ starts in the package's folder, and reads this. It builds the library in
# $out, a folder of that script's own.
out=$PWD/dist/$(basename "$0" .sh)
stet build nightly.stet --lib c -o "$out"
cc -O2 -c "$out/nightly_rt.c" -o "$out/nightly_rt.o"
cc -O2 -c "$out/nightly_try.c" -o "$out/nightly_try.o"

# Usage: compile FOLDER/NAME.cpp [FLAGS]. It makes the program $out/NAME.
compile() {
  c++ -std=c++17 -O2 -Wall -Wextra -Werror -Icpp -I"$out" "$@" "$out/nightly_rt.o" \
    "$out/nightly_try.o" "$out/libnightly.a" -pthread -o "$out/$(basename "$1" .cpp)"
}
