Balance point: unknown. The pump doesn't keep up at any temperature that was solved.

Outdoor °C       Group
-20.1 and below  backup needed: off, evaporating too low
-20.0 to 16.9    unsolved: impossible cycle, check the units
17.0 and above   no demand

Outdoor  Hours  Demand  Evap  Cond  Output  Power  COP  Backup  Group
     °C             kW    °C    °C      kW     kW           kW
    -25     12   10.50     -     -    0.00   0.00    -   10.50  backup needed: off, evaporating too low
      0   1350    4.25     ?     ?       ?      ?    ?       ?  unsolved: impossible cycle, check the units
     20    100    0.00     ?     ?       ?      ?    ?    0.00  no demand

Group          Hours
no demand        100
pump alone         0
backup needed     12
unsolved        1350
total           1462

Energy                   kWh
heat demand           5863.5
  met by the pump        0.0
  met by the backup    126.0
  unsolved            5737.5
electricity            126.0
  used by the pump       0.0
  used by the backup   126.0

Seasonal COP, with the backup: 1.00

The electricity and the COP leave out the unsolved hours.
