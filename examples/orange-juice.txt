# Heat is in kW, and heat per degree in kW/°C.
title Orange juice plant
minimum-gap 8

hot Pasteurized juice
  start 95
  per-degree 19
  exchanger Regenerator 570
  exchanger E3 304
  exchanger E5 380
  exchanger Chiller 475

hot Evaporator condensate
  start 78
  per-degree 12
  exchanger E2 200
  exchanger E4 266

hot Peel dryer exhaust
  start 120
  per-degree 7.5
  exchanger E1 240
  exchanger E6 160

cold Fresh juice
  start 12
  per-degree 19
  exchanger E5 380
  exchanger E4 266
  exchanger Regenerator 570

cold Wash water
  start 15
  per-degree 10
  exchanger E3 304
  exchanger E2 200

cold Boiler feed
  start 30
  per-degree 8
  exchanger E6 160
  exchanger E1 240

cold Glycol
  start -6
  per-degree 60
  exchanger Chiller 475
