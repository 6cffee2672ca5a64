Balance point: -8.0 °C. Below it the pump falls short, and backup is needed.

Outdoor °C       Group
-20.1 and below  backup needed: off, evaporating too low
-20.0 to -8.1    backup needed
-8.0 to 16.9     pump alone
17.0 and above   no demand

Outdoor  Hours  Demand   Evap  Cond  Output  Power   COP  Backup  Group
     °C             kW     °C    °C      kW     kW            kW
    -15    160    8.00  -20.0  32.3    5.12   1.82  2.81    2.88  backup needed
      0   1350    4.25   -6.5  38.0    7.55   2.16  3.50    0.00  pump alone
     20   1900    0.00    9.7  46.5   11.20   2.59  4.33    0.00  no demand

Group          Hours
no demand       1900
pump alone      1350
backup needed    160
unsolved           0
total           3410

Energy                   kWh
heat demand           7017.5
  met by the pump     6556.8
  met by the backup    460.7
  unsolved               0.0
electricity           2393.6
  used by the pump    1932.9
  used by the backup   460.7

Seasonal COP, with the backup: 2.93

Item             Cost
electricity    670.21
total          670.21
backup alone  1964.90
