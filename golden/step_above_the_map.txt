Balance point: unknown. The pump doesn't keep up at any temperature that was solved.

Outdoor °C       Group
-22.1 and below  backup needed: off, evaporating too low
-22.0 to -7.1    backup needed: off, condensing too high
-7.0 to 16.9     unsolved: beyond the compressor map
17.0 and above   no demand

Outdoor  Hours  Demand  Evap  Cond  Output  Power  COP  Backup  Group
     °C             kW    °C    °C      kW     kW           kW
    -10    400    4.05     -     -    0.00   0.00    -    4.05  backup needed: off, condensing too high
     -5    700    3.30     ?     ?       ?      ?    ?       ?  unsolved: beyond the compressor map

Group          Hours
no demand          0
pump alone         0
backup needed    400
unsolved         700
total           1100

Energy                   kWh
heat demand           3930.0
  met by the pump        0.0
  met by the backup   1620.0
  unsolved            2310.0
electricity           1620.0
  used by the pump       0.0
  used by the backup  1620.0

Seasonal COP, with the backup: 1.00

The electricity and the COP leave out the unsolved hours.
