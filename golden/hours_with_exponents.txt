Balance point: -8.0 °C. Below it the pump falls short, and backup is needed.

Outdoor °C       Group
-20.1 and below  backup needed: off, evaporating too low
-20.0 to -8.1    backup needed
-8.0 to 16.9     pump alone
17.0 and above   no demand

Outdoor  Hours  Demand   Evap  Cond  Output  Power   COP  Backup  Group
     °C             kW     °C    °C      kW     kW            kW
     -5   1000    5.50  -10.6  36.1    6.73   2.06  3.26    0.00  pump alone
      0   1350    4.25   -6.5  38.0    7.55   2.16  3.50    0.00  pump alone
      5   12.5    3.00   -2.4  40.0    8.40   2.27  3.70    0.00  pump alone
     10   0.12    1.75    1.7  42.0    9.29   2.37  3.91    0.00  pump alone

Group            Hours
no demand            0
pump alone     2362.62
backup needed        0
unsolved             0
total          2362.62

Energy                    kWh
heat demand           11275.2
  met by the pump     11275.2
  met by the backup       0.0
  unsolved                0.0
electricity            3337.9
  used by the pump     3337.9
  used by the backup      0.0

Seasonal COP, with the backup: 3.38
