#!/bin/sh
# Whichever plant the built program, $PROGRAM, draws, and however --out names a plant's file, that
# file is kept. A file that's no plant is replaced, even one of the same size.
set -eu

plant='minimum-gap 10
hot Juice
start 90
per-degree 2'
echo "$plant" > plant.txt
ln -s plant.txt link.txt
ln plant.txt hard.txt
tr 9 8 < plant.txt > another.txt

named() { "$PROGRAM" plant.txt --out "$1"; }
linked() { "$PROGRAM" link.txt --out "$1"; }
redirected() { "$PROGRAM" - --out "$1" < plant.txt; }
piped() { cat plant.txt | "$PROGRAM" - --out "$1"; }
piped_by_name() { cat plant.txt | "$PROGRAM" /dev/stdin --out "$1"; }
changed() { tr 9 8 < plant.txt | "$PROGRAM" - --out "$1"; }
another() { "$PROGRAM" another.txt --out "$1"; }

for way in named linked redirected piped piped_by_name changed another; do
  for out in plant.txt ./plant.txt "$PWD/plant.txt" link.txt hard.txt; do
    code=0
    "$way" "$out" 2> err || code=$?
    [ "$(cat "$out")" = "$plant" ] || { echo "$way, --out $out: the plant was lost"; exit 1; }
    [ "$code" = 2 ] || { echo "$way, --out $out: exit code $code: $(cat err)"; exit 1; }
  done

  tr p q < plant.txt > grid.svg
  "$way" grid.svg
  grep -q '^<svg ' grid.svg || { echo "$way: the diagram wasn't saved"; exit 1; }
done

# A pipe is written without being read first, which would wait forever.
named grid.svg
mkfifo pipe
cat pipe > piped.svg &
named pipe
wait
cmp grid.svg piped.svg

named /dev/stdout > printed.svg
cmp grid.svg printed.svg
