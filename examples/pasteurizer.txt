# The title and the units are optional.
title Pasteurizer
units °C kW
minimum-gap 10

hot Pasteurized juice
  start 95
  target 4
  per-degree 19
  exchanger Regenerator 950

cold Fresh juice
  start 12
  target 95
  per-degree 19
  exchanger Regenerator 950
