#!/bin/sh
# Runs the station's whole hour with a timeout on each meter, which changes no event.
set -e
stet build bench/station.stet -o tmp/station
[ "$(tmp/station light 3600 30 | grep -c '69388433 events, digest 2638355877947207375$')" = 4 ]
