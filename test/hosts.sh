#!/bin/sh
# Builds the library and runs its C callers. It runs in the package's folder.
set -eu

stet build --lib c gridtotals.stet -o dist/c

compile_file() {
  file=$1
  shift
  cc -O2 -Wall -Wextra -Werror "$@" -iquote dist/c "$file" dist/c/libgridtotals.a -pthread -lm -o "dist/$(basename "$file" .c)"
}

compile() {
  name=$1
  shift
  compile_file "hosts/c/$name.c" "$@"
}

# Prints the block of README.md that's marked with this language.
readme_block() {
  sed -n "/^\`\`\`$1\$/,/^\`\`\`\$/p" README.md | sed '1d;$d'
}

# README.md's example prints what it's said to.
readme_block c > dist/homes.c
compile_file dist/homes.c
dist/homes > dist/homes.txt
readme_block text | diff - dist/homes.txt

compile demo
dist/demo > dist/demo.txt
diff hosts/c/demo.txt dist/demo.txt

compile calls
dist/calls

# Each call that makes a grid reads an array of its own type, and draws a warning for any other.
for kind in float64:F64Slice:double float32:F32Slice:float int32:I32Slice:int32_t \
    int16:I16Slice:int16_t uint16:U16Slice:uint16_t uint8:Bytes:uint8_t; do
  slice=${kind#*:}
  call="-DMAKE=gridtotals_${kind%%:*}_grid -DSLICE=gridtotals_${slice%:*}"
  compile kinds $call -DITEM="${kind##*:}"
  dist/kinds

  for other in double float int64_t int32_t uint32_t int16_t uint16_t int8_t uint8_t char; do
    if [ "$other" != "${kind##*:}" ] && compile kinds $call -DITEM=$other 2> /dev/null; then
      echo "failed: ${kind%%:*}_grid took an array of $other without a warning"
      exit 1
    fi
  done
done

# These have the largest inputs. They run one at a time, since they measure their own times.
for test in large city ceilings buffers ditches parcels; do
  compile $test
  dist/$test
done
