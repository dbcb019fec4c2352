#!/bin/sh
# An artist's run of trials: twenty plans, four of them as previews, and then a mural. To time it:
#
#     python3 bench/photos.py tmp
#     stet build
#     time PROGRAM=tmp/main sh bench/load.sh tmp > /dev/null
set -eu

seed=0
for picture in studio window dusk - studio window white - dusk studio black - window dusk white \
  - studio window black -; do
  seed=$((seed + 1))
  if [ "$picture" = - ]; then file=; else file="$1/$picture.pgm"; fi
  if [ $((seed % 5)) = 0 ]; then preview=--preview; else preview=; fi
  "$PROGRAM" ${file:+"$file"} --seed "$seed" $preview
done

"$PROGRAM" "$1/studio.pgm" --sets 10000
