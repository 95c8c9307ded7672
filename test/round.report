game, open air
  governor  on time  late  dropped  charged Wh  swings  ripple °C  peak case °C
  capped        300     0        0        0.00       0        0.0          27.3
  flat-out      300     0        0        0.00       0        0.0          29.0

game, cover
  governor  on time  late  dropped  charged Wh  swings  ripple °C  peak case °C
  capped        300     0        0        0.00       0        0.0          27.2
  flat-out      300     0        0        0.00       0        0.0          28.8

Overall, with a case limit of 44 °C
  governor  missed frames  share  charged Wh
  capped                0   0.0%        0.00  safe
  flat-out              0   0.0%        0.00  safe

Recommended: capped
