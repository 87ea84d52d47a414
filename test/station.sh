#!/bin/sh
# Runs the station's whole hour, and some of its heavy minute on real threads. The digests are those
# that the runtime gave before it was tuned.
set -e
stet build bench/station.stet -o tmp/station
[ "$(tmp/station light | grep -c '69388433 events, digest 2638355877947207375$')" = 4 ]
[ "$(tmp/station heavy 10 | grep -c '201272 events, digest 15694211807285237061$')" = 3 ]

# Timeouts that never end change no event.
[ "$(tmp/station light 10 30 | grep -c '201272 events, digest 15694211807285237061$')" = 4 ]
