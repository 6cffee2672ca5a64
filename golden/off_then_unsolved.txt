Balance point: -13.3 °C or colder. Just below that the compressor is off, and a colder range is unsolved.

Outdoor °C       Group
-20.1 and below  backup needed: off, evaporating too low
-20.0 to -15.1   unsolved: beyond the compressor map
-15.0 to -13.4   backup needed: off, condensing too low
-13.3 to 16.9    pump alone
17.0 and above   no demand

Outdoor  Hours  Demand  Evap  Cond  Output  Power   COP  Backup  Group
     °C             kW    °C    °C      kW     kW            kW
      0   1000    1.70  -6.5  38.0    7.55   2.16  3.50    0.00  pump alone

Group          Hours
no demand          0
pump alone      1000
backup needed      0
unsolved           0
total           1000

Energy                   kWh
heat demand           1700.0
  met by the pump     1700.0
  met by the backup      0.0
  unsolved               0.0
electricity            486.3
  used by the pump     486.3
  used by the backup     0.0

Seasonal COP, with the backup: 3.50
