# The juice meets E1 before E2 both on its way in and on its way out, so one of those links bends.
title Regenerator piped in the wrong order
minimum-gap 10

hot Pasteurized juice
  start 95
  per-degree 19
  exchanger E1 380
  exchanger E2 475
  exchanger E4 304

hot Evaporator condensate
  start 78
  per-degree 12
  exchanger E3 240

cold Fresh juice
  start 22
  per-degree 19
  exchanger E1 380
  exchanger E2 475

cold Wash water
  start 15
  per-degree 14
  exchanger E4 304
  exchanger E3 240
