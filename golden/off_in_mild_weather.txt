Balance point: -8.0 °C. Below it the pump falls short, and backup is needed.

Outdoor °C       Group
-20.1 and below  backup needed: off, evaporating too low
-20.0 to -8.1    backup needed
-8.0 to 7.8      pump alone
7.9 to 16.9      backup needed: off, evaporating too high
17.0 and above   no demand

Outdoor  Hours  Demand   Evap  Cond  Output  Power   COP  Backup  Group
     °C             kW     °C    °C      kW     kW            kW
    -10    390    6.75  -15.0  34.3    5.98   1.94  3.08    0.77  backup needed
      0   1350    4.25   -6.5  38.0    7.55   2.16  3.50    0.00  pump alone
     10   1380    1.75      -     -    0.00   0.00     -    1.75  backup needed: off, evaporating too high
     20   1900    0.00      -     -    0.00   0.00     -    0.00  no demand

Group          Hours
no demand       1900
pump alone      1350
backup needed   1770
unsolved           0
total           5020

Energy                    kWh
heat demand           10785.0
  met by the pump      8069.7
  met by the backup    2715.3
  unsolved                0.0
electricity            5114.3
  used by the pump     2399.0
  used by the backup   2715.3

Seasonal COP, with the backup: 2.11
