Balance point: none. Backup is needed whenever the house needs heat.

Outdoor °C       Group
-20.1 and below  backup needed: off, evaporating too low
-20.0 to 16.9    backup needed: off, condensing too high
17.0 and above   no demand

Outdoor  Hours  Demand  Evap  Cond  Output  Power  COP  Backup  Group
     °C             kW    °C    °C      kW     kW           kW
    -22     10    9.75     -     -    0.00   0.00    -    9.75  backup needed: off, evaporating too low
     -4    700    5.25     -     -    0.00   0.00    -    5.25  backup needed: off, condensing too high
      6   1400    2.75     -     -    0.00   0.00    -    2.75  backup needed: off, condensing too high
     20    900    0.00     -     -    0.00   0.00    -    0.00  no demand

Group          Hours
no demand        900
pump alone         0
backup needed   2110
unsolved           0
total           3010

Energy                   kWh
heat demand           7622.5
  met by the pump        0.0
  met by the backup   7622.5
  unsolved               0.0
electricity           7622.5
  used by the pump       0.0
  used by the backup  7622.5

Seasonal COP, with the backup: 1.00
