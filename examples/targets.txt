# Heaters and coolers take the place of streams for steam and glycol.
title Pasteurizer and wash water
minimum-gap 10

hot Pasteurized juice
  start 95
  target 4
  per-degree 19
  exchanger Regenerator 950
  exchanger E2 190

hot Evaporator condensate
  start 78
  target 60
  per-degree 12
  exchanger E3 240

cold Fresh juice
  start 12
  target 95
  per-degree 19
  exchanger Regenerator 950

cold Wash water
  start 15
  target 58
  per-degree 10
  exchanger E2 190
  exchanger E3 240
