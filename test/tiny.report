game, open air
  governor  on time  late  dropped  charged Wh  swings  ripple °C  peak case °C
  hot           600     0        0        0.00       0        0.0          39.1
  cool            9   579       12        0.00       0        0.0          35.0

game, cover
  governor  on time  late  dropped  charged Wh  swings  ripple °C  peak case °C
  hot           600     0        0        0.00       0        0.0          41.1  too hot
  cool            9   579       12        0.00       0        0.0          36.1

rest, open air
  governor  on time  late  dropped  charged Wh  swings  ripple °C  peak case °C
  hot             0     0        0        0.03       0        0.0          25.7
  cool            0     0        0        0.00       0        0.0          22.0

rest, cover
  governor  on time  late  dropped  charged Wh  swings  ripple °C  peak case °C
  hot             0     0        0        0.03       0        0.0          26.4
  cool            0     0        0        0.00       0        0.0          22.3

Overall, with a case limit of 40 °C
  governor  missed frames  share  charged Wh
  hot                   0   0.0%        0.06  fails 1 of 4 runs; too hot in game, cover
  cool              1,182  98.5%        0.00  safe

Recommended: cool
